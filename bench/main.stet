// Times rearranging a large search tree, and real lookups in it before and after.
// The one argument is the number of keys, which is ten million if it's left out.
import random
import treelayout { Blocks, Order }
import ../demo/search_tree { SearchTree, entry_bytes }

const query_count = 1_000_000
const lines = Blocks { node_bytes: entry_bytes, block_bytes: 64 }
const pages = Blocks { node_bytes: entry_bytes, block_bytes: 4096 }

data BadKeyCount {}

BadKeyCount is Shown {
  fn text(self) -> Text { "the number of keys has to be a whole number above 0" }
}

// The kth most popular key is drawn about 1/k as often as the first, which is the last in the list.
fn draw_queries(edit rng: random.Rng, keys: [Int]) -> List<Int> {
  List.filled_by(query_count, _ => {
    popularity = F64(keys.size).pow(rng.float()).to_int(1, keys.size) else panic("it's in range")
    keys[keys.size - popularity]
  })
}

fn describe_lookups(tree: SearchTree, queries: [Int]) -> Text {
  start = Clock.monotonic()
  lookups = queries.map(key => tree.search(key))
  nanoseconds = (Clock.monotonic() - start).float_seconds() * 1e9 / F64(query_count)

  line_count = treelayout.count_blocks(tree.entries, tree.root, lines, lookups)
  page_count = treelayout.count_blocks(tree.entries, tree.root, pages, lookups)
  "{nanoseconds.to_fixed(0)} ns, {per_query(line_count)} lines, {per_query(page_count)} pages"
}

fn per_query(total: Int) -> Text { (F64(total) / F64(query_count)).to_fixed(1) }

fn time_order(name: Str, take tree: SearchTree, queries: [Int], blocks: Blocks, order: Order) {
  lookups = queries.map(key => tree.search(key))
  start = Clock.monotonic()
  tree.root = treelayout.rearrange(edit tree.entries, tree.root, blocks, lookups, order).root
  elapsed = (Clock.monotonic() - start).ms()
  Console.print("{name.pad_end(18)}{describe_lookups(tree, queries)}, rearranged in {elapsed} ms")
}

fn main() {
  size = if Env.args().first() is some(word) {
    word.to_int() else fail BadKeyCount {}
  } else {
    10_000_000
  }

  if size < 1 { fail BadKeyCount {} }

  var rng = random.new(1)
  keys = List.filled_by(size, _ => rng.below(1 << 60))
  tree = SearchTree.of(keys)
  visits = tree.count_visits(draw_queries(edit rng, keys))
  queries = draw_queries(edit rng, keys)

  Console.print("{"as it grew".pad_end(18)}{describe_lookups(tree, queries)}")
  time_order("van Emde Boas", tree, queries, lines, :van_emde_boas)
  time_order("traffic, by line", tree, queries, lines, :by_traffic(visits))
  time_order("traffic, by page", tree, queries, pages, :by_traffic(visits))
}
