// Proves that a bench note changes nothing that an operator can read. Nothing calls this code.
import time
import extra/data_table { Query, ServerPage }
import server/backend { Now, Staff, User }
import server/private_rows { Private }
import ./account { Me }
import ./asking { Choices }
import ./desk { Desk }
import ./records { Entry }
import ./request_rows { ShownRequest }
import ./requests { RequestPage }
import ./state { State }

// Every query that's open to an operator, with its arguments. Add a case for each new one.
pub type Read =
  | me
  | choices(point_id: Text, day: time.Date?)
  | desk
  | list(query: Query)
  | request(id: Text)

type Reply =
  | me(Me)
  | choices(Choices)
  | desk(Desk)
  | list(ServerPage<ShownRequest>)
  | request(RequestPage)

type Outcome<E> = replied(Reply) | refused(E)

fn reply_to(user: User, db: State, now: Now, asked: Read) -> Reply {
  match asked {
    :me => :me(account.me(user, db))
    :choices(point_id, day) => :choices(asking.choices(user, db, now, point_id, day))
    :desk => :desk(desk.mine(user, db, now))
    :list(query) => :list(requests.list(user, db, now, query))
    :request(id) => :request(requests.one(user, db, now, id))
  }
}

fn outcome<E>(call: fn() -> Reply fails E) -> Outcome<E> {
  :replied(call() catch refusal { return :refused(refusal) })
}

// `fails nothing` makes sure that refusals are compared too.
pub fn bench_note_changes_no_reply(
  edit db: State,
  user: User,
  now: Now,
  asked: Read,
  chemist: Staff,
  key: (Text, Text),
  note: Private<Entry>,
) -> ProofOnly<Bool> fails nothing {
  claim result

  before = outcome(() => reply_to(user, db, now, asked))
  db.add_note(chemist, key, note)
  after = outcome(() => reply_to(user, db, now, asked))
  proof_only(identical(before, after))
}
