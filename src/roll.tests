// Scenes on the roll's screen.
import test_tabs { BrowserTab, css }
import server/scenarios { checkpoint }
import ./account { joined, mailed_code, signed_in }
import ./main { play }
import ./people { invited, phone_of, phone_only }
import ./scenes { column }

with scenarios, test_tabs

fn add_by_form(tab: BrowserTab, name: Str, phone: Str, email: Str) {
  tab.click("Add someone")
  tab.type("Name", name)
  tab.type("Phone number", phone)
  tab.type("Email (optional)", email)
  tab.click("Add to the roll")
}

fn choose(tab: BrowserTab, name: Str, item: Str) {
  tab.click("Actions for {name}")
  tab.click(item)
}

test "the roll shows how each person can be reached, in order of name" {
  play(() => {
    tab = invited("Lee", :leader).0.open_tab("/roll")
    add_by_form(tab, "Zoe", "03 555 0101", "")
    add_by_form(tab, "Bo", "03 555 0102", "bo@example.com")
    add_by_form(tab, "Cy", "03 555 0103", "")
    choose(tab, "Cy", "Has left the club")
    tab.click("Yes, they've left")

    expect tab.is_visible("4 members, of whom 2 can only be reached by phone")
    expect column(tab, 2)
      == ["No number", "03 555 0102", "03 555 0103", phone_of("Lee"), "03 555 0101"]
    expect column(tab, 4) == ["Signs in", "Invited", "Has left", "Signs in", "Phone only"]
    expect column(tab, 5) == ["Admin", "Member", "Member", "Leader", "Member"]
    expect tab.attribute("03 555 0101", "href") == "tel:035550101"
  })
}

test "an admin corrects someone's number, invites them, and makes them a leader" {
  play(() => {
    (admin, since) = (signed_in("admin"), checkpoint())
    _ = phone_only(admin, "Zoe")
    tab = admin.open_tab("/roll")
    choose(tab, "Zoe", "Edit name or number")
    tab.type("Phone number", "03 555 0199")
    tab.click("Save")
    choose(tab, "Zoe", "Send an invitation")
    tab.type(css("dialog input"), "zoe@example.com")
    tab.click("Invite")
    choose(tab, "Zoe", "Make leader")

    expect not mailed_code("zoe", since).is_empty()
    expect column(tab, 2)[1] == "03 555 0199" and column(tab, 5)[1] == "Leader"
  })
}

test "a member isn't offered the roll, and is refused if they go there" {
  play(() => {
    tab = joined("ann").open_tab("/")
    expect not tab.is_visible("Roll")
    tab.visit("/roll")
    expect tab.texts(css("h1")) == ["Only a leader can see that."]
  })
}

test "a pasted list is added whole, or not at all" {
  play(() => {
    tab = signed_in("admin").open_tab("/roll")
    tab.click("Paste a list")
    tab.type(css("textarea"), "Bo, 03 555 0102, bo@example.com\nCy")
    tab.click("Add them all")
    expect tab.has_text(css("dialog"), "Line 2 needs a name and a phone number")
    tab.type(css("textarea"), "Bo, 03 555 0102, bo@example.com\nbo, 03 555 0103")
    tab.click("Add them all")
    expect tab.has_text(css("dialog"), "bo is already on the roll.")
    tab.type(css("textarea"), "Bo, 03 555 0102, bo@example.com\nCy\t03 555 0103")
    tab.click("Add them all")
    expect tab.is_visible("Added 2 people to the roll.")
    expect column(tab, 4) == ["Signs in", "Invited", "Phone only"]
  })
}

test "a pasted list with a bad email address is refused with its line" {
  play(() => {
    email = each("cy@", "cy@example", "Cy <cy@example.com>", "cy@example.com; di@example.com")
    pasting = Server.people.add_list("Bo, 03 555 0102, bo@example.com\nCy, 03 555 0103, {email}")
    expect signed_in("admin").send(pasting) fails e and e.message.starts_with("Line 2 needs")
  })
}
