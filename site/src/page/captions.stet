// The words that go with a card, wherever the album shows it.
import locale
import ../card_name { Name }
import ../gallery { Finished }
import ./album { KeptCard }

pub view CardName(name: Name?) {
  if name is some(text) { <bdi class="name">{text}</bdi> }
}

pub view Caption(card: KeptCard) {
  <CardName name={card.name}/>
  <strong>{card.summary.speed}</strong>
  <small>{locale.date_time(card.summary.at)}</small>
}

pub fn whose(card: Finished) -> Str {
  if card.owner == :viewer { "Yours" } else { "The attendant's" }
}
