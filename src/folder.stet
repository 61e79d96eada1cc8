// The folder that holds a collection's files. No other module reads or writes them.
import io
import ./ledger { Ledger }
import ./sheets

pub fn load(folder: Path) -> Ledger {
  objects = sheets.read_objects(io.read_text("{folder}/{sheets.objects_file}"))
  recorded = sheets.read_showings(io.read_text("{folder}/{sheets.showings_file}"), objects)
  requests = sheets.read_requests(io.read_text("{folder}/{sheets.requests_file}"), objects)
  Ledger.new(objects, recorded, requests, [])
}
