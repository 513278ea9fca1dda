// The parts of a notice that several screens show.
import icons { Icon }
import locale
import widgets/relative_time { RelativeTime }
import ../../src/news { News, Try }

pub view NewsText(news: News) {
  <div class="news-text">
    if news.closed_at is some(time) {
      <span class="badge">
        if news.has_update { "Replaced by an update" } else { "Closed" } " at {when(time)}"
      </span>
    } else if news.is_update {
      <span class="badge warning">"Update: this replaces earlier news"</span>
    }
    <h2>{news.headline}</h2>
    <p class="muted">"From {news.author}, " <RelativeTime at={news.posted_at} is_past={true}/></p>
    <p class="message">{news.message}</p>
  </div>
}

// Each person has a marker, which turns from orange to green once they've heard.
pub view Tally(news: News) {
  live is_complete = news.heard_count == news.recipient_count

  <p class="tally">
    if @is_complete {
      <strong>"All {news.recipient_count}"</strong>
    } else {
      <strong>"{news.heard_count} of {news.recipient_count}"</strong>
    }
    " have heard"
  </p>
  <div class="markers" class.many={news.recipient_count > 60} aria-hidden="true">
    for i in 0..news.recipient_count { <span class.heard={i < news.heard_count}></span> }
  </div>
  if news.needed_by is some(deadline) and not @is_complete and news.closed_at is none {
    <Deadline at={deadline}/>
  }
}

view Deadline(at: Moment) {
  var now = Clock.now()

  task keep_time {
    loop {
      await sleep(15s)
      @now = Clock.now()
    }
  }

  <p class="deadline" class.danger={at <= @now}>
    <Icon name={icons.alarm_clock}/>
    if at <= @now { "Overdue since {when(at)}" } else { "Needed by {when(at)}" }
  </p>
}

// Says how the latest try went, and how many there have been.
pub view LastTry(tries: [Try]) {
  last = tries.last() else return

  <small class="last-try">
    match last.kind {
      :no_answer => "{last.caller} got no answer"
      :left_message => "{last.caller} left a message"
      :wrong_number => "{last.caller} got a wrong number"
    }
    " at {locale.moment_time(last.at)}"
    if tries.size > 1 { " ({tries.size} tries so far)" }
  </small>
}

pub fn when(at: Moment) -> Text {
  "{locale.moment_time(at)}, {locale.moment_date(at, :month_and_day)}"
}
