// Scenes in which a leader chooses who hears, in "Post news" or "Add people".
import random
import test_tabs { BrowserTab, css, role }
import server/scenarios { wait }
import ./mailing { Postbox }
import ./main { play }
import ./news { News }
import ./notices
import ./scenes { Trip, call_off_trip, one_of, plan_trip, posting }
import ./board
import ./progress

with scenarios, test_tabs

table Form | field: Str           | button: Str {
  post     | "People on the trip" | "Post it"
  add      | "People to add"      | "Add them"
}

const roll: List<Text> = ["Quin", "Pat", "Jo Paterson", "Ian Reid", "Brian Reid"]

// Only Pat has an email address.
fn trip_of(names: [Text]) -> Trip { plan_trip(names, ["Pat"]) }

// Who is unreached on each open notice.
fn unreached(trip: Trip) -> List<List<Text>> {
  trip.lee.send(Server.board.cards()).map(card => {
    trip.lee.send(Server.progress.of_notice(card.news.id)).unreached.map(it => it.name).sorted()
  })
}

data Picker { tab: BrowserTab, form: Form }

fn post_news(trip: Trip) -> Picker {
  tab = trip.lee.open_tab("/notices/new")
  tab.type("Headline", "Trip is off")
  tab.type("Message", "The river is up.")
  tab.click("I'll make calls too")
  tab.type("Who needs to hear?", "Just the people on the trip")
  Picker { tab, form: :post }
}

// Opens "Add people" on a notice that has gone to this person alone.
fn add_to_notice_for(trip: Trip, name: Str) -> Picker {
  id = trip.lee.send(Server.notices.post(:chosen([trip.id(name)]), posting("Trip is off")))
  tab = trip.lee.open_tab("/notices/{id}")
  tab.click("Add people")
  Picker { tab, form: :add }
}

fn Picker.type(self, text: Str) { @tab.type(@form.field, text) }
fn Picker.send(self) { @tab.click(@form.button) }
fn Picker.is_open(self) -> Bool { @tab.is_visible(role(:button, @form.button)) }

fn Picker.picked(self) -> List<Text> {
  @tab.texts(css(".chip")).map(it => it.replace("×", "").trim())
}

fn Picker.listed(self) -> List<Text> { @tab.texts(css("[role=option]")) }

fn Picker.pick(self, name: Str) {
  @type(name)
  @tab.click(role(:option, name))
}

fn Picker.is_refused_for(self, text: Str) -> Bool {
  @is_open() and @tab.has_text(css("form"), "“{text}” hasn't been picked.")
}

// ## A name that's typed but not picked

test "a notice isn't posted while a name is left unpicked, and all that was entered is kept" {
  play(() => {
    trip = trip_of(roll)
    picker = post_news(trip)
    var postbox = Postbox()
    picker.pick("Pat")
    picker.type("Quin")
    picker.tab.press("tab")
    picker.send()
    expect unreached(trip) == [] and postbox.mail_now() == []
    expect picker.is_refused_for("Quin") and picker.picked() == ["Pat"]
    expect ["Headline", "Message", "People on the trip"].map(it => picker.tab.value(it))
      == ["Trip is off", "The river is up.", "Quin"]

    names: List<Text> = match each("pick", "clear", "whole club") {
      "pick" => {
        picker.pick("Quin")
        ["Pat", "Quin"]
      }
      "clear" => {
        picker.type("")
        ["Pat"]
      }
      else => {
        picker.tab.type("Who needs to hear?", "everyone")
        (roll + ["Admin"]).sorted()
      }
    }

    picker.send()
    expect unreached(trip) == [names] and postbox.mail_now().has("pat: Trip is off")
  })
}

test "nobody is added while a name is left unpicked" {
  play(() => {
    trip = trip_of(roll)
    picker = add_to_notice_for(trip, "Pat")
    picker.pick("Ian Reid")
    picker.type("Quin")
    picker.send()
    expect unreached(trip) == [["Pat"]] and picker.is_refused_for("Quin")
    picker.pick("Quin")
    picker.send()
    expect unreached(trip) == [["Ian Reid", "Pat", "Quin"]] and not picker.is_open()
  })
}

table Typing | text: Str {
  whole_name | "Quin"
  part       | "rei"
  misspelt   | " Quinn "
  spaces     | "  "
  nothing    | ""
}

table Key   | key: Str {
  tab       | "tab"
  escape    | "escape"
  backspace | "backspace"
}

type Move = type_in(Typing) | press(Key) | pick_first | go_and_come_back

fn draw_move(edit rng: random.Rng) -> Move {
  match rng.below(6) {
    0..=2 => :type_in(one_of(edit rng, Typing.all))
    3 => :press(one_of(edit rng, Key.all))
    4 => :pick_first
    else => :go_and_come_back
  }
}

fn Picker.make(self, move: Move) {
  match move {
    :type_in(typing) => @type(typing.text)
    :press(key) => {
      // With no list to close, Escape would close the dialog.
      if key is :escape { @tab.click(@form.field) }
      if key is not :escape or not @listed().is_empty() { @tab.press_in(@form.field, key.key) }
    }
    :pick_first => {
      @tab.click(@form.field)
      if @listed().first() is some(name) { @tab.click(role(:option, name)) }
    }
    :go_and_come_back if @form is :post => {
      for who in ["everyone", "chosen"] { @tab.type("Who needs to hear?", who) }
    }
    :go_and_come_back => {
      @tab.press_in("Cancel", "enter")
      @tab.click("Add people")
    }
  }
}

test "whatever is done in the list, the news goes to all that it shows, or else to nobody" {
  set_time_limit(3m)
  play(() => {
    var rng = random.new(each(1..=24))
    trip = trip_of(roll + ["Ann"])
    picker = if each(Form.all) is :post { post_news(trip) } else { add_to_notice_for(trip, "Ann") }
    before = unreached(trip)
    picker.pick("Pat")
    for _ in 0..6 { picker.make(draw_move(edit rng)) }

    (picked, text) = (picker.picked(), picker.tab.value(picker.form.field))
    picker.tab.press_in(picker.form.button, "space")
    if text.is_blank() and not picked.is_empty() {
      expect unreached(trip)
        == [(before.flat_map(it => it) + picked.filter(it => it != "Lee")).sorted()]
    } else {
      expect unreached(trip) == before and picker.picked() == picked
      expect picker.tab.value(picker.form.field) == text
      expect picker.is_refused_for(text.trim()) == not text.is_blank()
    }
  })
}

// ## Whom Enter picks

fn Picker.enter(self, text: Str) {
  @type(text)
  @tab.press("enter")
}

fn Picker.says(self, text: Str) -> Bool { @is_open() and @tab.has_text(css("form"), text) }

test "a whole name is listed first, then those that begin with the text, and Enter picks the first" {
  play(() => {
    trip = trip_of(roll)
    picker = post_news(trip)
    lists = ["ian reid ", "Ian", "Pat", "Reid"].map(text => {
      picker.type(text)
      picker.listed()
    })

    expect lists == [
      ["Ian Reid", "Brian Reid"],
      ["Ian Reid", "Brian Reid"],
      ["Pat", "Jo Paterson"],
      ["Brian Reid", "Ian Reid"],
    ]

    for name in ["Ian Reid", "Pat"] { picker.enter(name) }
    picker.send()
    expect unreached(trip) == [["Ian Reid", "Pat"]]
  })
}

test "Enter picks nobody for the name of someone who is already on the notice" {
  play(() => {
    trip = trip_of(roll)
    picker = add_to_notice_for(trip, "Ian Reid")
    picker.enter("Ian Reid")
    expect picker.picked() == [] and picker.says("Ian Reid is already on the notice.")
    expect unreached(trip) == [["Ian Reid"]]
  })
}

test "Enter picks nobody for the name of someone who is already picked" {
  play(() => {
    picker = post_news(trip_of(roll))
    picker.pick("Pat")
    picker.enter("Pat")
    expect picker.picked() == ["Pat"] and picker.says("Pat is already picked.")
  })
}

test "Enter picks nobody for the name of someone who has left, but an arrow or a click still can" {
  play(() => {
    trip = trip_of(roll)
    trip.set_left("Pat", true)
    picker = post_news(trip)
    picker.enter("Pat")
    expect picker.picked() == [] and picker.says("Pat has left the club.")

    if each(true, false) {
      for key in ["down", "enter"] { picker.tab.press(key) }
    } else {
      picker.type("Pat")
      picker.tab.click(role(:option, "Jo Paterson"))
    }

    expect picker.picked() == ["Jo Paterson"] and not picker.says("Pat has left the club.")
  })
}

test "an arrow's choice is forgotten once the list has closed" {
  play(() => {
    picker = add_to_notice_for(trip_of(roll), "Pat")
    for _ in 0..2 {
      picker.type("Ian Reid")
      for key in ["down", "escape", "enter"] { picker.tab.press(key) }
      expect picker.picked() == ["Ian Reid"]
    }
  })
}

test "Enter in the empty list picks nobody, unless an arrow has chosen them" {
  play(() => {
    picker = post_news(trip_of(roll))
    picker.type("Quin")
    picker.enter(each("", "  "))
    expect picker.picked() == [] and picker.listed().size == 7
    for key in ["down", "enter"] { picker.tab.press(key) }
    expect picker.picked() == ["Brian Reid"]
  })
}

// These are in order of name, and each is inside another or has one inside it.
const lookalikes: List<Text> = [
  "Ahemi", "Ann", "ann-marie", "Anna", "Hemi", "Hēmi", "Hēmi Ann", "Jo Ann", "Joanna",
]

type Place = free | picked | on_notice | left

fn plain(text: Str) -> Text { text.replace("ē", "e").replace("Ē", "e").lower_ascii() }

// The order that NOTES.md gives, of names that are already in order.
fn best_first(names: [Text], text: Str) -> List<Text> {
  (whole, others) = (names.filter(it => it == text), names.filter(it => it != text))
  whole
    + others.filter(it => plain(it).starts_with(plain(text)))
    + others.filter(
      it => plain(it).contains(plain(text)) and not plain(it).starts_with(plain(text))
    )
}

test "whoever is on the roll, a whole name picks its owner or nobody, and a part picks the first" {
  set_time_limit(3m)
  play(() => {
    var rng = random.new(each(1..=6))
    form = each(Form.all)
    trip = trip_of(lookalikes.reversed() + ["Quin"])
    picker = if form is :post { post_news(trip) } else { add_to_notice_for(trip, "Quin") }
    var reasons = Map<Text, Text>()
    for name in lookalikes {
      place = one_of(edit rng, [Place.free, :free, :picked, :on_notice, :left])
      if place is :picked {
        picker.pick(name)
        reasons[name] = "{name} is already picked."
      } else if place is :left {
        trip.set_left(name, true)
        reasons[name] = "{name} has left the club."
      } else if place is :on_notice and form is :add {
        notice_id = trip.lee.send(Server.board.cards())[0].news.id
        trip.lee.send(Server.notices.add_people(notice_id, [trip.id(name)]))
        reasons[name] = "{name} is already on the notice."
      }
    }

    wait(5s)
    (free, before) = (lookalikes.filter(name => not reasons.has(name)), picker.picked())
    for text in lookalikes + ["an", "hem", "nna", "jo"] {
      (is_shouted, closes_list) = (rng.below(2) == 0, rng.below(2) == 0)
      picker.type(if is_shouted { " {text.upper_ascii().replace("ē", "Ē")} " } else { text })
      listed = best_first(free, text)
      expect picker.listed() == listed
      if closes_list { picker.tab.press("tab") }
      picker.tab.press_in(form.field, "enter")
      if reasons.get(text) is some(reason) {
        expect picker.picked() == before and picker.says(reason)
      } else {
        expect picker.picked() == before + listed[..min(1, listed.size)]
        if not listed.is_empty() { picker.tab.press("backspace") }
      }
    }
  })
}

// ## Enter never sends

test "Enter after a misspelt name, in the empty list or in another field doesn't post" {
  play(() => {
    trip = trip_of(roll)
    picker = post_news(trip)
    tab = picker.tab
    picker.pick("Pat")
    picker.enter("Quinn")
    expect picker.says("Nobody else on the roll matches.")
    picker.type("")
    for field in [
      "People on the trip",
      "Headline",
      "Everyone needs to know by (optional)",
      "I'll make calls too",
    ] {
      tab.press_in(field, "enter")
      expect unreached(trip) == []
    }

    while not tab.is_focused("Post it") { tab.press("tab") }
    tab.press("enter")
    expect unreached(trip) == [["Pat"]]
  })
}

test "Enter in an update's headline doesn't send it over the old message" {
  play(() => {
    trip = call_off_trip(["Ann"], ["Pat"])
    trip.volunteer("Ann")
    tab = trip.lee.open_tab("/notices/{trip.notice_id}/update")
    tab.type("Headline", "Trip is back on")
    tab.press("enter")
    expect trip.client("Ann").send(Server.board.cards()).map(it => it.news.headline)
      == ["Trip is off"]
    expect trip.list_of("Ann") == ["Pat"] and tab.value("Headline") == "Trip is back on"

    for key in ["end", "enter", "a"] { tab.press_in("Message", key) }
    expect tab.value("Message") == "The river is up.\na"
  })
}

fn news_on_board(trip: Trip) -> List<News> {
  trip.lee.send(Server.board.cards()).map(it => it.news)
}

// Opens each form that sends news, filled in so that the server would accept it.
fn ready_to_send(trip: Trip) -> Picker {
  if each("update", "picked") == "update" {
    tab = add_to_notice_for(trip, "Pat").tab
    tab.click("Cancel")
    tab.click("Post an update")
    tab.type("Headline", "Trip is back on")
    return Picker { tab, form: :post }
  }

  picker = if each(Form.all) is :post { post_news(trip) } else { add_to_notice_for(trip, "Pat") }
  picker.pick("Quin")
  picker
}

test "no Enter in any field sends news, and any press of the button does" {
  set_time_limit(3m)
  play(() => {
    trip = trip_of(["Pat", "Quin"])
    Picker { tab, form } = ready_to_send(trip)
    before = news_on_board(trip)

    // Enter on an empty deadline's calendar would fill in the present, which the server refuses.
    if form is :post {
      tab.type("Everyone needs to know by (optional)", "2099-01-01T09:00")
    }

    // Tab finds the fields, so that this covers any that are added later.
    tab.focus(if form is :post { "Headline" } else { form.field })
    while not tab.is_focused("Cancel") {
      for key in ["enter", "shift+enter", "ctrl+enter", "alt+enter", "meta+enter"] {
        tab.press(key)
        expect news_on_board(trip) == before
      }

      tab.press("tab")
    }

    match each("click", "tap", "enter", "space") {
      "click" => tab.click(form.button)
      "tap" => tab.tap(form.button)
      key => tab.press_in(form.button, key)
    }

    expect news_on_board(trip) != before
  })
}
