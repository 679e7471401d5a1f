// A farm's history: its plots' reports and checks, and each time that it was set aside or restored.
import server/backend { User }
import server/store
import ../share/harvest { Finding }
import ../share/plan { Variety }
import ./access
import ./account
import ./roles { Role }
import ./state { Aside, Check, Report, State }

pub type Event =
  | reported(Finding)
  | queried(question: Text)
  | replied(answer: Text)
  | accepted
  | set_aside(reason: Text)
  | restored

// One line of a farm's history. It has a variety if it's about one plot. In a report, `reported_as`
// is the variety's name at the time, if that has changed.
pub data Entry {
  key id: Text,
  variety: Text? = none,
  reported_as: Text? = none,
  event: Event,
  author: Text,
  at: Moment,
}

pub data Page { entries: List<Entry>, has_earlier: Bool }

const page_size = 100

// An entry as it's saved, with its private words still closed. A later row's id sorts after an
// earlier one's, whichever table it's in.
data Row { id: Text, saved: Saved }
type Saved = report(Variety, Report) | check(Variety, Check) | aside(Aside)

// The newest entries, newest first. With `before`, it's those that precede that id.
pub fn page(db: State, user: User, farm_id: Str, before: Text?) -> Page {
  claim if succeeds {
    user.role >= Role.breeder.rank() or db.farms.row(farm_id)?.officer_id == user.id
  }

  trial = access.trial(db, user, access.farm(db, user, farm_id).trial_id)
  var rows = List<Row>()
  for variety in trial.plan.varieties {
    end = before.map(id => (farm_id, variety.id, id))
    for (key, report) in newest(db.reports.all().under((farm_id, variety.id)).before(end)) {
      rows.push(Row { id: key.2, saved: :report(variety, report) })
    }

    for (key, check) in newest(db.checks.all().under((farm_id, variety.id)).before(end)) {
      rows.push(Row { id: key.2, saved: :check(variety, check) })
    }
  }

  asides_end = before.map(id => (farm_id, id))
  for (key, aside) in newest(db.asides.all().under(farm_id).before(asides_end)) {
    rows.push(Row { id: key.1, saved: :aside(aside) })
  }

  rows.sort_by(row => row.id[..])
  rows.reverse()
  has_earlier = rows.size > page_size
  rows.truncate(page_size)
  Page { entries: rows.map(row => entry_for(db, user, farm_id, row)), has_earlier }
}

// All that a page could take from one walk, and one more, which shows that there are earlier ones.
fn newest<K: store.SavedKey, V: Copy + Owned>(take walk: store.Iter<K, V>) -> List<(K, V)> {
  require not walk.has_started

  walk.reversed().limit(page_size + 1).to_list()
}

fn entry_for(db: State, user: User, farm_id: Str, row: Row) -> Entry {
  // No change of plan takes the officer's name for a variety out of the history.
  claim if succeeds and row.saved is :report(_, report) and report.variety_name is some(name) {
    (result.reported_as else result.variety) == name
  }

  match row.saved {
    :report(variety, report) => Entry {
      id: row.id,
      variety: variety.name,
      reported_as: if report.variety_name == variety.name { none } else { report.variety_name },
      event: :reported(access.open(db, user, farm_id, report.finding)),
      author: account.name_of(db, report.author_id),
      at: report.at,
    }
    :check(variety, check) => Entry {
      id: row.id,
      variety: variety.name,
      event: match check.step {
        :query(question) => :queried(access.open(db, user, farm_id, question))
        :reply(answer) => :replied(access.open(db, user, farm_id, answer))
        :acceptance => :accepted
      },
      author: account.name_of(db, check.author_id),
      at: check.at,
    }
    :aside(aside) => Entry {
      id: row.id,
      event: match aside.reason {
        some(reason) => :set_aside(access.open(db, user, farm_id, reason))
        none => :restored
      },
      author: account.name_of(db, aside.author_id),
      at: aside.at,
    }
  }
}
