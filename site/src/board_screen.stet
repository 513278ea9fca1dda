// The first screen, which has the news that's being passed round.
import icons { Icon }
import ../../src/account
import ../../src/board
import ./layout { Shell }
import ./notice_card { NoticeCard, is_unread }

view BoardScreen() at "/" in Shell {
  live cards = await Server.board.cards()
  live me = await Server.account.me()
  live is_leader = @me.role is not :member
  live to_do = @cards.sum(card => card.to_call.size) + @cards.count(is_unread)

  // The count shows in the tab's title, for someone who has left the page open behind another.
  <title>
    if @to_do > 0 { "({@to_do}) Notice board" } else { "Notice board" }
  </title>
  <header>
    <h1>"Notice board"</h1>
    if @is_leader {
      <a class="button" href="/notices/new"><Icon name={icons.megaphone}/>"Post news"</a>
    }
  </header>
  if @me.details.phone is none {
    <p class="alert warning">
      <span>
        "Nobody can phone you yet. " <a href="/account">"Check your name and add your number."</a>
      </span>
    </p>
  }
  if @cards.is_empty() {
    <div class="empty quiet-board">
      <h2>"No news is good news"</h2>
      <p>"When a trip changes, you'll see it here."</p>
      if @is_leader {
        <p><a href="/roll">"Check that everyone is on the roll"</a></p>
      }
    </div>
  }
  for card in @cards key card.news.id { <NoticeCard card={card} is_leader={@is_leader}/> }
}
