// The folder that holds a collection's files. No other module reads or writes them.
import io
import ./collection { Object }
import ./sheets

pub fn load(folder: Path) -> Map<Text, Object> {
  sheets.read_objects(io.read_text("{folder}/{sheets.objects_file}"))
}
