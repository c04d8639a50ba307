// Finds the summaries of requests that have changed since they were held or declined.
import ./desk { Desk }
import ./ids
import ./register_sheet { Saved }
import ./summary
import ./summary_reader { SummaryFile }
import ./terms { Client }

// Returns the names of their files. A request's row may have left the register, or been changed
// too, so a summary that's for another client is stale in any case.
pub fn find(desk: Desk, saved: Saved, files: [SummaryFile]) -> List<Text> {
  was_decided = saved.keys()
  requests = Map.of(desk.requests, request => (ids.key(request.id), request))
  files.filter_map(file => {
    key = try summary.id_key_in(file.name)
    request = try requests.get(key)
    is_waiting_again = request.ruling is none and was_decided.has(key)
    if is_waiting_again or is_for_another(file, request.asked.client) { file.name } else { none }
  })
}

// A file that has no whole summary isn't taken to be for anyone.
fn is_for_another(file: SummaryFile, client: Client) -> Bool {
  not file.headings.is_empty() and not file.headings.any(heading => heading.is_for(client))
}
