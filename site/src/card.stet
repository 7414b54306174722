// A postcard, with its picture above its message.
import browser
import ./art/pen { sharp_pen }
import ./art/scenery { draw_picture, picture_size }
import ./rules/calendar { month_text }
import ./story/figures { distance_text }
import ./story/postcard { Postcard }

fn paint(canvas: HTMLCanvasElement, card: Postcard) {
  draw_picture(sharp_pen(canvas, picture_size) else return, card)
}

pub view Card(card: Postcard) {
  live is_delivered = card.picture is :landscape(_)

  <article
    class="postcard"
    class.delivered={@is_delivered}
    aria-label="From {card.ticket.person.title}"
  >
    <div class="front">
      <canvas aria-hidden="true" on.mount={paint(element, card)}></canvas>
      <h3>
        <small>"Greetings from "</small>
        if not @is_delivered { <del>"{card.ticket.place.title} "</del> }
        match card.picture {
          :landscape(place) | :porthole(place) => "{place.title}"
          :speck(_) => "Nowhere"
        }
      </h3>
    </div>
    <p class="message">{card.message}</p>
    if card.miss is some(miss) {
      <p class="miss">"Missed {card.ticket.place.title} by {distance_text(miss)}"</p>
    }
    <footer>
      <span class="signature">
        <b>{card.ticket.person.title}</b>" "<small>{card.ticket.person.trade}</small>
      </span>
      <span class="postmark">
        <b>
          if @is_delivered { "Delivered" } else { "Still aboard" }
        </b>
        " {month_text(card.posted)}"
      </span>
    </footer>
  </article>
}
