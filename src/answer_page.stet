// The answer: the same photo with each bow marked, and under it a card for each boat, in order.
import ./deck { Deck }
import ./overlay { Overlay }
import ./page { Page, margin }
import ./race { Race }
import ./verdict { Verdict }

const advice = "A line touches each bow, and is dashed if the bow is hidden. = marks a tie, and ? a place that the picture can't settle."

pub fn svg(page: Page, heat: Race, answer: Verdict) -> Text {
  overlay = Overlay(page, answer)
  deck = Deck(page, heat, answer)

  // The page is widened for a tag or a card that would run off it.
  width = max(page.width(), margin + max(overlay.right, deck.card_width))
  height = page.bottom() + deck.height(width) + margin / 2
  page.svg("Answer", advice, overlay.svg + deck.svg(page.bottom(), width), width, height)
}
