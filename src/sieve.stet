// Goes through items, newest first, for those whose people's consents may do.
//
// Most of a project may have to be read, and the same people are in many of its items. So each
// person is judged once, and all that's kept of them is a verdict, V. No statement here judges
// anyone, since how long that takes would depend on the plan that Postgres chooses.
import sql { Row }
import server/db { PageRequest, Tx }
import ./access
import ./consent { Person }
import ./items { Item }
import ./records

// Batches begin small, since the newest items usually do, and each is larger than the last.
const batch_growth = 4

// Two people are enough to show that an item lacks two consents, which rules it out of any search.
const first_sample_size = 2
const sample_growth = 8

// These bound the memory that a batch takes.
const most_items_at_once = 2000
const most_people_at_once = 10_000

// `next_page` is none once all of the rows have been read.
pub type Sieve<V> { verdicts: Map<Int, V>, next_page: PageRequest? }

// `first` is where to begin, and how many items to try first.
pub fn start<V>(first: PageRequest) -> Sieve<V> { Sieve { verdicts: Map(), next_page: first } }

// Returns the ids in the next batch that `combine` keeps, each with its verdict on the whole item,
// or none once all of the rows have been read. `combine` may be given just some of an item's
// people, so it mustn't refuse those if it would keep them all.
pub fn Sieve.next_batch<V: Plain>(
  edit self,
  edit tx: Tx,
  rows: sql.Rows<Item>,
  judge: fn(Person) -> V,
  combine: fn([V]) -> V?,
) -> List<(Int, V)>? {
  item_ids = try @next_ids(edit tx, rows)
  @sift(edit tx, item_ids, judge, combine)
}

// ## Reading more items

data Key is Row { id: Int }

fn Sieve.next_ids<V>(edit self, edit tx: Tx, rows: sql.Rows<Item>) -> List<Int>? {
  wanted = try @next_page.take()
  page = tx.page<Key>(rows, "id desc", wanted)
  if page.next is not none {
    limit = min(wanted.limit * batch_growth, most_items_at_once)
    @next_page = PageRequest { after: page.next, limit }
  }

  page.items.map(key => key.id)
}

// ## Reading more of each item's people

// A few people are often enough to rule out a crowd. So this judges a sample of each item's people,
// and takes a larger one only from the items that it leaves undecided.
fn Sieve.sift<V: Plain>(
  edit self,
  edit tx: Tx,
  take item_ids: List<Int>,
  judge: fn(Person) -> V,
  combine: fn([V]) -> V?,
) -> List<(Int, V)> {
  var kept = List<(Int, V)>(), undecided = item_ids, size = first_sample_size
  while not undecided.is_empty() {
    samples = take_samples(edit tx, undecided, size)
    @judge_newcomers(edit tx, samples, judge)
    undecided.clear()
    for sample in samples {
      each = sample.people.map(id => @verdicts.get(id) else panic("a foreign key keeps the person"))
      verdict = combine(each) else continue

      // A sample that came back short has all of the item's people. A full one may not.
      has_everyone = sample.people.size < size
      if has_everyone {
        kept.push((sample.item_id, verdict))
      } else {
        undecided.push(sample.item_id)
      }
    }

    size *= sample_growth
  }

  kept.sorted_by(((id, _)) => -id)
}

fn Sieve.judge_newcomers<V: Plain>(
  edit self,
  edit tx: Tx,
  samples: [Sample],
  judge: fn(Person) -> V,
) {
  newcomers = Set.of(samples.flat_map(sample => sample.people.filter(id => not @verdicts.has(id))))
  for ids in newcomers.keys().chunks(most_people_at_once) {
    for id, person in records.load_people(edit tx, ids) { @verdicts[id] = judge(person) }
  }
}

data Sample is Row { item_id: Int, people: List<Int> }

// Returns the first `size` people in each item, or all of them if it has fewer.
fn take_samples(edit tx: Tx, item_ids: [Int], size: Int) -> List<Sample> {
  tx.all<Sample>("""
    select wanted.id as item_id, array(
      select person_id from {access.appearances()} where appearance.item_id = wanted.id
      order by 1 limit {size}) as people
    from unnest({item_ids}::bigint[]) as wanted (id)
    """)
}
