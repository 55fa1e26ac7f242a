// Filling in your own card, and reading your partner's.
import editing { Draft }
import icons { Icon }
import ../../src/cards { ShownCard }
import ./layout { Field, announce }

pub view CardForm(saved: ShownCard, is_guide: Bool) {
  var draft = Draft.of(saved)

  <form
    class="card"
    edits={edit @draft}
    key="card"
    on.submit={
      await Server.cards.save(form)
      announce("Your card has been saved.")
    }
  >
    <hgroup>
      <h2>"Your card"</h2>
      <p>"Only someone who is paired with you for a coming run can read this."</p>
    </hgroup>
    <Field label="Phone (optional)" type="tel" autocomplete="tel" value={edit @draft.phone}/>
    <label>
      if is_guide {
        "What a runner should know (optional)"
      } else {
        "How you like to be guided (optional)"
      }
      <textarea value={edit @draft.notes}></textarea>
      <small>
        if is_guide {
          "For example, your height, which side you guide on, and how you'll find each other."
        } else {
          "For example, tether or elbow, which side, and how much warning you want of curbs."
        }
      </small>
    </label>
    <footer><button>"Save card"</button></footer>
  </form>
}

pub view PartnerCard(name: Str, card: ShownCard) {
  if not card.notes.is_blank() {
    <p class="with-icon partner">
      <Icon name={icons.message_square}/><span class="typed">"{name} says: {card.notes}"</span>
    </p>
  }
  if not card.phone.is_blank() {
    <p class="with-icon partner">
      <Icon name={icons.phone}/>
      <a href={link_to(card.phone)}>"Call {name} on {card.phone}"</a>
    </p>
  }
}

// A plus sign or a bracket in a hole would be escaped, which not every phone can dial.
fn link_to(phone: Str) -> Href {
  has_plus = phone.bytes.first_where(c => c is '+' | '0'..='9') == '+'

  // The 0 in "+44 (0)20" is only dialed without the country's code.
  number = if has_plus { phone.replace("(0)", "") } else { Text(phone) }
  digits = number.bytes.filter(c => c.is_digit()).utf8_lossy()
  if has_plus { "tel:+{digits}" } else { "tel:{digits}" }
}
