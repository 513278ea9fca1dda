// The first screen, which has the news that's being passed round.
import icons { Icon }
import ../../src/account
import ../../src/board
import ../../src/phoning
import ./layout { Shell }
import ./notice_card { NoticeCard, is_unread }

view BoardScreen() at "/" in Shell {
  live cards = await Server.board.cards()
  live me = await Server.account.me()
  live is_leader = @me.role is not :member
  live to_do = @cards.sum(card => card.to_call.size) + @cards.count(is_unread)

  // The count shows in the tab's title, for someone who has left the page open behind another.
  <title>
    if @to_do > 0 { "({@to_do}) Notice board" } else { "Notice board" }
  </title>
  <header>
    <h1>"Notice board"</h1>
    if @is_leader {
      <a class="button" href="/notices/new"><Icon name={icons.megaphone}/>"Post news"</a>
    }
  </header>
  if @cards.first() is some(card) and card.readiness is not :active {
    <StandingBy is_wanted={card.readiness is :wanted}/>
  }
  if @me.details.phone is none {
    <p class="alert warning">
      <span>
        "Nobody can phone you yet. " <a href="/account">"Check your name and add your number."</a>
      </span>
    </p>
  }
  if @cards.is_empty() {
    <div class="empty quiet-board">
      <h2>"No news is good news"</h2>
      <p>"When a trip changes, you'll see it here."</p>
      if @is_leader {
        <p><a href="/roll">"Check that everyone is on the roll"</a></p>
      }
    </div>
  }
  for card in @cards key card.news.id { <NoticeCard card={card} is_leader={@is_leader}/> }
}

// One press covers all of their notices, so this goes above them.
view StandingBy(is_wanted: Bool) {
  <div class="row standing-by" class.wanted={is_wanted}>
    <div role="status">
      if is_wanted { <h2>"Someone is waiting for a call."</h2> }
      <p>
        "You're standing by. Your offer stands, but we won't give you a call until you're ready."
      </p>
    </div>
    <button class.primary={is_wanted} on.click={await Server.phoning.ready()}>
      <Icon name={icons.phone_outgoing}/>"I'm ready"
    </button>
  </div>
}
