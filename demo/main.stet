// A program that uses the package. A small key-value store has twenty options and two bugs, and one
// test of it finds out which options bring them on.
import optiontrace { Option, Outcome, Rule, Space, Tracker, explore }

const switches: List<Text> = [
  "cache", "batch_writes", "compress", "encrypt", "replicate", "verbose", "metrics", "tracing",
  "tls", "ipv6", "http2", "keep_alive", "rate_limit", "audit_log", "backups", "read_only_admin",
  "dark_mode", "telemetry", "auto_update",
]

fn store_options() -> Space {
  Space.new(
    switches.map(name => Option.switch(name))
      + [Option.choice("backend", ["memory", "file", "cloud"])],
    [
      Rule.equals("backend", "cloud").requires(Rule.on("encrypt")),
      Rule.equals("backend", "memory").excludes(Rule.on("compress")),
      Rule.on("http2").requires(Rule.on("tls")),
    ],
  )
}

// The code under test. It reads each option only when it needs it.
type Store { saved: Text = "", cached: Text? = none, log: List<Text> = [] }

fn Store.put(edit self, edit options: Tracker, value: Str) {
  if options.is_on("verbose") { @log.push("put {value}") }

  // The first bug: a batched write forgets to clear the cache.
  if options.is_on("cache") and not options.is_on("batch_writes") { @cached = none }

  // The second: encryption pads the value, and only compression happens to trim that off.
  is_padded = not options.equals("backend", "memory") and options.is_on("encrypt")
  @saved = if is_padded and not options.is_on("compress") { value.pad_end(8, '.') } else { value }
}

fn Store.get(edit self, edit options: Tracker) -> Text {
  if not options.is_on("cache") { return @saved }
  if @cached is none { @cached = @saved }
  @cached else panic("it was just filled")
}

fn overwrite_test(edit options: Tracker) -> Outcome {
  var store = Store {}
  store.put(edit options, "old")
  _ = store.get(edit options)
  store.put(edit options, "new")
  value = store.get(edit options)
  if value == "new" { :passed } else { :failed("got {value} back") }
}

fn main() {
  Console.print("{explore(store_options(), test: overwrite_test)}")
}
