import ./logs

fn main() { _ = logs.CoreLog.new() }
