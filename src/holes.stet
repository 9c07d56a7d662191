// The folder that holds one drill hole's files.
import io
import ./log_format
import ./logs { CoreLog }

pub data Hole { folder: Path }

fn Hole.log_file(self) -> Path { "{@folder}/log.csv" }

// Makes whatever is missing. A log that's already there is checked and kept.
pub fn Hole.set_up(self) {
  io.make_folders(@folder)
  io.update(@log_file(), saved => {
    bytes = saved else return log_format.encode(CoreLog.new())
    _ = log_format.decode(bytes)
    copy bytes
  })
}

pub fn Hole.read_log(self) -> CoreLog { log_format.decode(io.read(@log_file())) }
