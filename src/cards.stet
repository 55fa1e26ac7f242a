// A card has someone's phone number, and what their partner on a run should know.
import calls { Edit }
import server/backend { User }
import server/private_rows { Private }
import ../share/run_details { Note }
import ./access
import ./state { Card, Phone, State }

pub data ShownCard { phone: Phone, notes: Note }

// Someone who hasn't filled in a card has a blank one.
pub fn shown(card: Card?) -> ShownCard {
  ShownCard { phone: card?.phone else "", notes: card?.notes else "" }
}

export query mine(user: User, db: State) -> ShownCard { shown(access.own_card(db, user)) }

export mutation save(user: User, edit db: State, change: Edit<ShownCard>) -> ShownCard {
  typed = change.over(shown(access.own_card(db, user)))
  db.cards.put(user.id, Private(user.id, Card { phone: typed.phone, notes: typed.notes }))
  typed
}
