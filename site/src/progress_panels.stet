// The replies, the callers and the tree, which a leader sees below those who are still to reach.
import avatar { Avatar }
import icons { Icon }
import locale
import extra/tree_view
import widgets/dialog
import ../../src/progress { Caller, Heard, Progress }
import ../../src/replies { ShownReply }
import ../../src/corrections

pub view Replies(replies: [ShownReply]) {
  <section class="stack" aria-label="Replies">
    <h2>"Replies"</h2>
    if replies.is_empty() { <p class="muted">"Nobody has replied yet."</p> }
    <ul class="list replies">
      for reply in replies {
        <li>
          <div>
            <p class="reply">{reply.text}</p>
            <small>
              {reply.name}
              if reply.taken_by is some(caller) { ", through {caller}" }
              ", {locale.moment_time(reply.at)}"
            </small>
            if reply.is_in_doubt {
              <p class="danger">"The call was undone, so this may be someone else's."</p>
            }
          </div>
        </li>
      }
    </ul>
  </section>
}

pub view Callers(callers: [Caller]) {
  <section class="stack" aria-label="Callers">
    <h2>"Callers"</h2>
    if callers.is_empty() { <p class="muted">"Nobody has offered to make calls yet."</p> }
    <ul class="list callers">
      for caller in callers.sorted_by(it => (it.help is not :offered, it.name[..])) {
        <li>
          <Avatar name={caller.name}/>
          <div><strong>{caller.name}</strong><small>{doing(caller)}</small></div>
          <span class="badge">"{caller.reached_count} reached"</span>
        </li>
      }
    </ul>
  </section>
}

fn doing(caller: Caller) -> Text {
  match caller.help {
    :offered if caller.readiness is :wanted => "Standing by, and wanted for a call"
    :offered if caller.readiness is :standing_by => "Standing by"
    :offered if caller.to_call.is_empty() => "Has no calls about this"
    :offered => "Ringing {locale.list(caller.to_call)}"
    :went_quiet => "Went quiet, so their calls were handed on"
    :handed_back | :not_offered => "Has stopped calling"
  }
}

pub view Tree(progress: Progress) {
  live phoned = Set.of(progress.heard.filter(it => it.phoned_by is not none).map(it => it.id))
  live root = progress.heard.filter(person => person.id == progress.author_id)

  <section class="stack">
    <h2>"Who told whom"</h2>
    <tree_view.Tree
      items={@root.map(author => branch(progress, author))}
      label="Who told whom"
      class="phone-tree"
    >
      view text(row) {
        icon = if row.depth == 0 {
          icons.megaphone
        } else if @phoned.has(row.id) {
          icons.phone
        } else {
          icons.eye
        }
        <Icon name={icon}/>
        <tree_view.Label row={row}/>
      }
      view buttons(row) {
        if progress.news.closed_at is none
            and progress.heard.any(it => it.id == row.id and not it.has_acknowledged) {
          <button
            class="small"
            aria-label="{row.label} hasn't heard"
            on.click={await undo(progress.news.id, row.id, row.label)}
          >
            "Hasn't heard"
          </button>
        }
      }
    </tree_view.Tree>
  </section>
}

fn undo(notice_id: Text, person_id: Text, name: Text) {
  if await dialog.confirm("Was {name} recorded by mistake?", accept: "Phone them again") {
    await Server.corrections.not_reached(notice_id, person_id)
  }
}

// Whoever read the notice on the page had it from its author. Nobody can phone before they've
// heard, so the branches never loop.
fn branch(progress: Progress, person: Heard) -> tree_view.Item {
  told = progress.heard.filter(other => {
    other.id != progress.author_id and (other.phoned_by else progress.author_id) == person.id
  })

  how = if person.id == progress.author_id {
    "posted"
  } else if person.phoned_by is none {
    "read it"
  } else {
    "phoned"
  }

  tree_view.Item {
    id: person.id,
    label: person.name,
    detail: "{how} {locale.moment_time(person.at)}",
    children: told.map(other => branch(progress, other)),
    starts_open: true,
  }
}
