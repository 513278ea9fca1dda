// Where a leader follows a notice until everyone has heard.
import icons { Icon }
import ../../src/progress { Progress }
import ./layout { Shell }
import ./news_parts { NewsText, Tally }
import ./notice_actions { NoticeActions }
import ./progress_panels { Callers, Replies, Tree }
import ./unreached_table { StillToReach }

view ProgressScreen(id: Text) at "/notices/{id}" in Shell {
  live progress = await Server.progress.of_notice(id)

  <title>"{@progress.unreached.size} to reach: {@progress.news.headline}"</title>
  <h1 class="sr-only">"Who has heard"</h1>
  <article class="notice">
    <div class="news">
      <NewsText news={@progress.news}/>
      <aside><Tally news={@progress.news}/></aside>
    </div>
    if @progress.news.closed_at is none { <NoticeActions progress={@progress}/> }
  </article>
  <Advice progress={@progress}/>
  <Figures progress={@progress}/>
  <StillToReach progress={@progress}/>
  <div class="columns">
    <Replies replies={@progress.replies}/>
    <Callers callers={@progress.callers}/>
    <Tree progress={@progress}/>
  </div>
}

// Everyone is counted in exactly one of these.
view Figures(progress: Progress) {
  live phoned = progress.heard.count(person => person.phoned_by is not none)
  live on_lists = progress.unreached.count(person => person.status is :with_caller(_))
  live waiting =
    progress.unreached.count(person => person.status is :waiting | :with_other_notice(_))
  live stuck = progress.unreached.size - @on_lists - @waiting

  <dl class="stats">
    <div><dt>"Read it here"</dt><dd>{progress.heard.size - @phoned}</dd></div>
    <div><dt>"Told by phone"</dt><dd>{@phoned}</dd></div>
    <div><dt>"On a caller's list"</dt><dd>{@on_lists}</dd></div>
    <div><dt>"Waiting for a caller"</dt><dd>{@waiting}</dd></div>
    <div><dt>"Not being phoned"</dt><dd class.danger={@stuck > 0}>{@stuck}</dd></div>
  </dl>
}

view Advice(progress: Progress) {
  if progress.unreached.is_empty() {
    <p class="alert success"><Icon name={icons.circle_check}/>"Everyone has heard. Ka pai!"</p>
  } else if not progress.may_phone and progress.news.closed_at is none {
    <p class="alert">
      <span>
        "To phone people yourself, first " <a href="/">"acknowledge this on the board"</a> "."
      </span>
    </p>
  }
  if progress.unreached.any(it => it.status is :waiting)
      and not progress.callers.any(it => it.help is :offered and it.readiness is :active) {
    <p class="alert warning">
      <Icon name={icons.phone_off}/>
      "Nobody is making calls. Ring someone below, and ask them to sign in and help."
    </p>
  }
}
