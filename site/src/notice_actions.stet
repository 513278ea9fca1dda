// What a leader can do to a notice that's open.
import icons { Icon }
import widgets/dialog { Dialog }
import ../../src/notices
import ../../src/people
import ../../src/progress { Progress }
import ./layout { SendButtons }
import ./people_picker { PeoplePicker }
import ./picks { Picks }

pub view NoticeActions(progress: Progress) {
  var is_adding = false

  <div class="part">
    <div class="row notice-actions">
      <button on.click={@is_adding = true}><Icon name={icons.user_plus}/>"Add people"</button>
      <a class="button" href="/notices/{progress.news.id}/update">
        <Icon name={icons.pencil}/>"Post an update"
      </a>
      <button
        class="end"
        class.primary={progress.unreached.is_empty()}
        on.click={
          unreached_ids = progress.unreached.map(it => it.id)
          if await confirm_closing(unreached_ids.size) {
            await Server.notices.close(progress.news.id, unreached_ids)
          }
        }
      >
        <Icon name={icons.archive}/>"Close this notice"
      </button>
    </div>
  </div>
  if @is_adding {
    <AddPeopleForm progress={progress} on.close={@is_adding = false}/>
  }
}

fn confirm_closing(unreached: Int) -> Bool {
  detail = if unreached == 0 {
    "It will move to the past notices."
  } else {
    "{unreached.with_noun("person hasn't", "people haven't")} heard, and nobody will be asked to phone them."
  }

  await dialog.confirm(
    "Close this notice?",
    detail: detail,
    accept: "Close it",
    is_destructive: unreached > 0,
  )
}

view AddPeopleForm(progress: Progress, on.close) {
  live everyone = Server.people.list()
  live included = Set.of(progress.heard.map(it => it.id) + progress.unreached.map(it => it.id))
  var picks = Picks {}

  <Dialog aria-label="Add people" on.close={on.close()}>
    <form
      on.submit={
        await Server.notices.add_people(progress.news.id, @picks.ids())
        on.close()
      }
    >
      <h2>"Who else needs to hear?"</h2>
      <PeoplePicker
        label="People to add"
        people={@everyone else []}
        on_notice={@included}
        picks={edit @picks}
      />
      <SendButtons submit="Add them" on.cancel={on.close()}/>
    </form>
  </Dialog>
}
