// The first screen, which has the club's news.
import icons { Icon }
import widgets/relative_time { RelativeTime }
import ./layout { Shell }
import ../../src/notices

view BoardScreen() at "/" in Shell {
  live board = await Server.notices.board()

  <h1>"Notice board"</h1>
  if @board.is_empty() {
    <div class="empty">
      <Icon name={icons.mountain_snow}/>
      <h2>"No news is good news"</h2>
      <p>"When a trip changes, you'll see it here."</p>
    </div>
  }
  for news in @board {
    <article class="card stack">
      <h2>{news.headline}</h2>
      <p class="muted">"{news.author}, " <RelativeTime at={news.posted_at} is_past={true}/></p>
      <p>{news.message}</p>
    </article>
  }
}
