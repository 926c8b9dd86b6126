// Reads what a table asks for. The time that takes grows with the square of the text's length, so
// each text is limited first.
import calls
import extra/data_table { Query, Sort }

const most_bytes = 2_000

pub fn search_words(query: Query) -> List<Text> {
  check_is_short(query)
  query.search_words()
}

pub fn filter_values(query: Query, field: Str) -> List<Text> {
  check_is_short(query)
  query.filter_values(field)
}

pub fn order(query: Query, default_sort: Str) -> Sort {
  check_is_short(query)
  query.order(default_sort)
}

fn check_is_short(query: Query) {
  if max(query.search.size, max(query.filter.size, query.sort.size)) > most_bytes {
    fail calls.invalid("That search is too long.")
  }
}
