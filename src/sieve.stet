// Goes through items, newest first, for those whose people's consents may do.
//
// Most of a project may have to be read, and the same people are in many of its items. So each
// person is judged once, and all that's kept of them is a verdict, V. No statement here judges
// anyone, since how long that takes would depend on the plan that Postgres chooses.
import sql { Row }
import server/db { PageRequest, Tx }
import ./access
import ./consent { Person }
import ./items { Item }
import ./records

// Batches begin small, since the newest items usually do. These bound the memory that one takes.
const most_items_at_once = 2000
const most_people_at_once = 10_000

pub type Sieve<V> { verdicts: Map<Int, V>, batch: PageRequest? }

// `first` is where to begin, and how many items to try first.
pub fn start<V>(first: PageRequest) -> Sieve<V> { Sieve { verdicts: Map(), batch: first } }

data Key is Row { id: Int }

// Returns the ids in the next batch that `combine` keeps, each with its verdict on the whole item,
// or none once all of the rows have been read. `combine` may be given just some of an item's
// people, so it mustn't refuse those if it would keep them all.
pub fn Sieve.next_batch<V: Plain>(
  edit self,
  edit tx: Tx,
  rows: sql.Rows<Item>,
  judge: fn(Person) -> V,
  combine: fn([V]) -> V?,
) -> List<(Int, V)>? {
  batch = try @batch.take()
  page = tx.page<Key>(rows, "id desc", batch)
  if page.next is not none {
    @batch = PageRequest { after: page.next, limit: min(batch.limit * 4, most_items_at_once) }
  }

  // A few people are often enough to rule out a crowd, so more are read only if they don't.
  var kept = List<(Int, V)>(), undecided = page.items.map(key => key.id), most = 2
  while not undecided.is_empty() {
    samples = first_people(edit tx, undecided, most)
    @judge_newcomers(edit tx, samples, judge)
    undecided.clear()
    for sample in samples {
      each = sample.people.map(id => @verdicts.get(id) else panic("a foreign key keeps the person"))
      verdict = combine(each) else continue
      if sample.people.size < most { kept.push((sample.id, verdict)) } else { undecided.push(sample.id) }
    }

    most *= 8
  }

  kept.sorted_by(((id, _)) => -id)
}

fn Sieve.judge_newcomers<V: Plain>(edit self, edit tx: Tx, samples: [Sample], judge: fn(Person) -> V) {
  newcomers = Set.of(samples.flat_map(sample => sample.people.filter(id => not @verdicts.has(id))))
  for ids in newcomers.keys().chunks(most_people_at_once) {
    for id, person in records.load_people(edit tx, ids) { @verdicts[id] = judge(person) }
  }
}

data Sample is Row { id: Int, people: List<Int> }

fn first_people(edit tx: Tx, item_ids: [Int], most: Int) -> List<Sample> {
  tx.all<Sample>("""
    select wanted.id, array(
      select person_id from {access.appearances()} where item_id = wanted.id order by 1 limit {most}) as people
    from unnest({item_ids}::bigint[]) as wanted (id)
    """)
}
