// Where a leader writes a notice, or an update that takes the place of one.
import router
import ../../src/notices { Audience }
import ../../src/people
import ../../src/progress
import ./layout { Field, SendButtons, Shell }
import ./people_picker { PeoplePicker }
import ./picks { Picks }

type Who = everyone | chosen

view PostScreen() at "/notices/new" in Shell {
  live everyone = await Server.people.list()
  live club_size = @everyone.count(entry => entry.standing is not :left)
  var who = Who.everyone
  var picks = Picks {}

  <title>"Post news"</title>

  // allow(unchecked-edit): this only ever adds a notice.
  <form
    class="card posting"
    on.submit={
      audience: Audience = if @who is :everyone { :everyone } else { :chosen(@picks.ids()) }
      _ = await Server.notices.post(audience, form)
      router.push("/")
    }
  >
    <h1>"Post news"</h1>
    <PostingFields>
      <label>
        "Who needs to hear?"
        <select value={edit @who}>
          <option value="everyone">"The whole club ({@club_size})"</option>
          <option value="chosen">"Just the people on the trip"</option>
        </select>
      </label>
      if @who is :chosen {
        <PeoplePicker label="People on the trip" people={@everyone} picks={edit @picks}/>
      }
    </PostingFields>
    <SendButtons submit="Post it" on.cancel={router.push("/")}/>
  </form>
}

view UpdateScreen(id: Text) at "/notices/{id}/update" in Shell {
  live earlier = await Server.progress.of_notice(id)

  <title>"Post an update"</title>

  // allow(unchecked-edit): this adds a notice, and is refused if the earlier one has been closed.
  <form
    class="card posting"
    on.submit={
      _ = await Server.notices.post_update(id, form)
      router.push("/")
    }
  >
    <h1>"Post an update"</h1>
    <p class="muted">
      "This closes “{@earlier.news.headline}” and goes to the same people, who will all need to hear it afresh. Some may have missed the first, so give the whole story."
    </p>
    <PostingFields
      headline={@earlier.news.headline}
      message={@earlier.news.message}
      needed_by={@earlier.news.needed_by}
    ></PostingFields>
    <SendButtons submit="Post it" on.cancel={router.push("/notices/{id}")}/>
  </form>
}

view PostingFields(
  headline: Str = "",
  message: Str = "",
  needed_by: Moment? = none,
  children: view(),
) {
  <Field
    label="Headline"
    name="headline"
    value={headline}
    placeholder="Saturday's trip is off"
    required
    autocomplete="off"
  />
  <div>
    <label>"Message" <textarea name="message" value={message} rows="5" required></textarea></label>
    <small class="muted">
      "Callers will read this out, so say what has changed and what people should do."
    </small>
  </div>
  children()
  <Field
    label="Everyone needs to know by (optional)"
    name="needed_by"
    value={needed_by}
    type="datetime-local"
  />
  <label><input type="checkbox" name="can_call" checked/> "I'll make calls too"</label>
}
