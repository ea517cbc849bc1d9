// Searches a survey of the largest rules in the built server, among thousands of clean forms. Just
// checking those takes seconds of CPU time.
import exec
import json
import tasks
import web
import ./harness { check_borrows, large_rules, put, search_afresh, throughout }

fn add_shops(api: web.Client, first: Int, end: Int) {
  shop = throughout("yes", "retail", "none")
  _ = tasks.map_index(8, lane => {
    for n in first + lane..end by 8 { _ = put(api, "/surveys/s/forms/C{n.zero_pad(4)}", shop) }
  })
}

fn check_search(api: web.Client) {
  search_afresh(api, "s")
  check_borrows(api, "A", "none", "C0000")
  check_borrows(api, "X", "one", "D")
}

fn main() {
  server = harness.start()
  api = harness.log_in()
  _ = put(api, "/surveys/s", json.encode(large_rules()))
  _ = put(api, "/surveys/s/forms/D", throughout("no", "fishing", "one"))
  _ = put(api, "/surveys/s/forms/A", throughout("yes", "retail", none))
  _ = put(api, "/surveys/s/forms/X", throughout("yes", "fishing", "none"))
  add_shops(api, 0, 4_000)
  check_search(api)
  add_shops(api, 4_000, 9_997)
  check_search(api)
  _ = exec.stop(server, :term, 10s)
}
