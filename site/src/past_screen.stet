// The notices that have been closed.
import ../../src/account
import ../../src/board
import ./layout { Shell }
import ./news_parts { NewsText, Tally }

view PastScreen(before: Text? = none) at "/past" in Shell {
  live page = await Server.board.past(before)
  live me = await Server.account.me()

  <title>"Past notices"</title>
  <h1>"Past notices"</h1>
  if @page.notices.is_empty() {
    <p class="empty">"Once a leader closes a notice, it's kept here."</p>
  }
  for news in @page.notices {
    <article class="notice">
      <div class="news">
        <NewsText news={news}/>
        <aside>
          <Tally news={news}/>
          if @me.role is not :member {
            <a class="button" href="/notices/{news.id}">"See who has heard"</a>
          }
        </aside>
      </div>
    </article>
  }
  <nav class="row">
    if before is not none { <a href="/past">"Newest"</a> }
    if @page.next is some(next) { <a href="/past?before={next}" class="end">"Older"</a> }
  </nav>
}
