// A card has someone's phone number, and what their partner on a run should know.
import calls { Edit }
import server/backend { User }
import server/private_rows { Private }
import ../share/run_details { Note }
import ./access
import ./state { Card, Phone, State }
import ./terms

pub data ShownCard { phone: Phone, notes: Note }

// Someone who hasn't filled in a card has a blank one.
pub fn shown(card: Card?) -> ShownCard {
  ShownCard { phone: card?.phone else "", notes: card?.notes else "" }
}

// Whether that's the owner's card if the two are partners on an open run, and otherwise is blank.
pub spec fn is_shown_rightly(
  db: State,
  card: ShownCard,
  owner_id: Str,
  reader_id: Str,
  run_id: Str,
  now: Moment,
) -> Bool {
  if terms.are_partners(db, run_id, reader_id, owner_id, now)
      and terms.card_of(db, owner_id) is some(saved) {
    card.phone == saved.phone and card.notes == saved.notes
  } else {
    card.phone == "" and card.notes == ""
  }
}

export query mine(user: User, db: State) -> ShownCard { shown(access.own_card(db, user)) }

export mutation save(user: User, edit db: State, change: Edit<ShownCard>) -> ShownCard {
  typed = change.over(shown(access.own_card(db, user)))
  db.cards.put(user.id, Private(user.id, Card { phone: typed.phone, notes: typed.notes }))
  typed
}
