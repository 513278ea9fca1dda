// A notice on the board, with what the viewer can do about it.
import icons { Icon }
import ../../src/board { Card }
import ./news_parts { NewsText, Tally }

pub view NoticeCard(card: Card) {
  <article class="notice" class.unread={not card.has_acknowledged} aria-label={card.news.headline}>
    <div class="news">
      <NewsText news={card.news}/>
      <aside><Tally news={card.news}/></aside>
    </div>
    <div class="part">
      if card.has_acknowledged {
        <p class="done"><Icon name={icons.circle_check}/>"You've acknowledged this."</p>
      } else {
        <button class="primary" on.click={await Server.board.acknowledge(card.news.id, false)}>
          "Got it"
        </button>
      }
    </div>
  </article>
}
