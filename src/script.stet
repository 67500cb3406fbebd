// Reads a script: lines that set a cluster up, and then lines that say what happens to it.
import settings
import time
import ./node/backup { Damage }
import ./node/racks { RackId }
import ./node/roster { NodeId }
import ./node/rows { RowId, TabletId, Value }
import ./sim/cluster { Config, Rack }
import ./sim/hardware { Hardware, Rate }
import ./sim/network { Percent }

// These keep a slip of the finger from exhausting the real machine, or overflowing the clock.
pub const max_servers = 1000
const max_tablets = 10_000
const max_rows_per_line = 10_000_000
const max_transfer_bytes = 1_000_000_000_000
const max_duration = 1h

// A table's tablets are numbered on from `first_tablet`, and its keys go to each in turn.
pub data Table { name: Text, first_tablet: TabletId, tablets: Size } where tablets >= 1

pub fn Table.row(self, key: Int) -> RowId { RowId { tablet: @first_tablet + key % @tablets, key } }

// Includes both ends.
pub data Interval { first: Int, last: Int }

pub fn Interval.ids(self) -> List<NodeId> {
  List.filled_by(@last - @first + 1, offset => NodeId(@first + offset))
}

pub type Target = head | segment(Size)

pub type Action =
  | write(target: Table, keys: Interval, value: Value)
  | read(source: Table, key: Int)
  | wait(Duration)
  | settle
  | crash(servers: Interval)
  | crash_rack(RackId)
  | isolate(servers: Interval, length: Duration)
  | isolate_rack(rack: RackId, length: Duration)
  | damage(damage: Damage, target: Target, owner: NodeId, copies: Size)

pub data Step { line: Int, action: Action }

pub data Script { config: Config, tables: List<Table> = [], steps: List<Step> = [] }

pub data ScriptError { line: Int, message: Text }

type Mistake { message: Text }

pub fn parse(text: Str) -> Script {
  var script = Script { config: Config { hardware: [], owners: [] } }
  var last_rack_line: Int? = none, last_local_line: Int? = none
  for index, line in text.lines() {
    words = line.cut('#').0.words().list()
    if words.is_empty() { continue }
    if words[0] == "rack" { last_rack_line = index + 1 }
    if words[0] == "local" { last_local_line = index + 1 }
    script.add_line(index + 1, words) catch mistake {
      fail ScriptError { line: index + 1, message: mistake.message }
    }
  }

  if script.config.hardware.is_empty() {
    fail ScriptError { line: 1, message: "the script is empty" }
  }

  if last_rack_line is some(line) and script.first_in_no_rack() is some(server) {
    fail ScriptError { line, message: "server {server} is in no rack" }
  }

  if last_local_line is some(line) and script.local_mistake() is some(message) {
    fail ScriptError { line, message }
  }

  script
}

fn Script.add_line(edit self, line: Int, words: [Str]) {
  if @config.hardware.is_empty() {
    ["servers", count] = words else fail Mistake { message: "a script begins with `servers N`" }
    @config.hardware = List.filled(parse_number(count, 2, max_servers), Hardware {})
  } else if @parse_action(words) is some(action) {
    @steps.push(Step { line, action })
  } else {
    @set_up(words)
    if not @steps.is_empty() {
      fail Mistake { message: "`{words[0]}` has to come before the first action" }
    }
  }
}

fn Script.set_up(edit self, words: [Str]) {
  match words {
    ["table", name, "on", owner] => @add_table(name, @parse_server(owner), 256)
    ["table", name, "on", owner, "tablets", count] => {
      @add_table(name, @parse_server(owner), parse_number(count, 1, max_tablets))
    }
    ["rack", name, "on", servers] => @add_to_rack(name, @parse_servers(servers))
    ["uplink", speed] => @set_every_uplink(parse_rate(speed))
    ["uplink", speed, "on", "rack", name] => {
      rack = @find_rack(name)
      @config.racks[rack].uplink = parse_rate(speed)
    }
    ["copies", count] => @config.policy.copies = parse_number(count, 1, max_servers)
    ["local", count] => @config.policy.local = parse_number(count, 0, Size.largest())
    ["heirs", count] => @config.policy.heirs = parse_number(count, 1, max_servers)
    ["segment", size] => @config.policy.segment_bytes = parse_transfer_size(size)
    ["latency", length] => @config.conditions.latency = parse_duration(length, 0s)
    ["jitter", length] => @config.conditions.jitter = parse_duration(length, 0s)
    ["loss", share] => @config.conditions.loss = parse_percent(share)
    ["duplicates", share] => @config.conditions.duplicates = parse_percent(share)
    ["timeout", length] => @config.timeout = parse_duration(length, 1ms)
    ["seed", number] => @config.seed = parse_number(number, 0, Int.max_value())
    [_, _, "on", servers] => @set_hardware(words, @parse_servers(servers))
    [_, _] => @set_hardware(words, @all_servers())
    else => fail unknown(words)
  }
}

fn Script.set_hardware(edit self, words: [Str], servers: Interval) {
  for edit hardware in @config.hardware[servers.first - 1..servers.last] {
    match words[0] {
      "memory" => hardware.memory = parse_size(words[1])
      "disk" => hardware.disk = parse_rate(words[1])
      "processor" => hardware.processor = parse_rate(words[1])
      "link" => hardware.link = parse_rate(words[1])
      else => fail unknown(words)
    }
  }
}

fn unknown(words: [Str]) -> Mistake {
  Mistake { message: "`{words.join(" ")}` isn't a setting or an action" }
}

fn check_name(name: Str) {
  if not name.bytes.all(byte => byte.is_letter() or byte.is_digit() or byte is '_' | '-') {
    fail expected("a name of letters, digits, _ and -", name)
  }
}

fn Script.add_table(edit self, name: Str, owner: NodeId, tablets: Size) {
  check_name(name)
  if @tables.any(each => each.name == name) {
    fail Mistake { message: "there's already a table `{name}`" }
  }

  @tables.push(Table { name, first_tablet: @config.owners.size, tablets })
  @config.owners.grow_by(tablets, owner)
}

fn Script.add_to_rack(edit self, name: Str, servers: Interval) {
  check_name(name)
  if @config.racks.any(each => each.uplink is not none) {
    fail Mistake { message: "rack {name} has to get its servers before the first `uplink` line" }
  }

  if not @config.racks.any(each => each.name == name) { @config.racks.push(Rack { name }) }

  rack = @find_rack(name)
  for server in servers.ids() {
    if @rack_of(server) is some(other) and other != rack {
      fail Mistake { message: "server {server} is already in rack {@config.racks[other].name}" }
    }

    @config.racks[rack].servers.push_unique(server)
  }
}

fn Script.set_every_uplink(edit self, rate: Rate) {
  if @config.racks.is_empty() {
    fail Mistake { message: "`uplink` needs `rack` lines before it" }
  }

  for edit rack in @config.racks { rack.uplink = rate }
}

fn Script.rack_of(self, server: NodeId) -> RackId? {
  @config.racks.find_where(rack => rack.servers.has(server))
}

fn Script.first_in_no_rack(self) -> NodeId? {
  @all_servers().ids().first_where(server => @rack_of(server) is none)
}

// A `local` line may come before the lines that it depends on, so this waits for the whole script.
fn Script.local_mistake(self) -> Text? {
  if @config.racks.is_empty() { return "`local` needs racks" }
  policy = @config.policy
  if policy.local <= policy.copies { return none }
  "`local {policy.local}` is more than `copies {policy.copies}`"
}

fn Script.all_servers(self) -> Interval { Interval { first: 1, last: @config.hardware.size } }

fn Script.parse_action(self, words: [Str]) -> Action? {
  match words {
    ["write", name, keys, size] => {
      :write(@find_table(name), parse_keys(keys), :sized(parse_transfer_size(size)))
    }
    ["delete", name, keys] => :write(@find_table(name), parse_keys(keys), :deleted)
    ["read", name, key] => :read(@find_table(name), parse_number(key, 0, Int.max_value()))
    ["wait", length] => :wait(parse_duration(length, 0s))
    ["settle"] => :settle
    ["crash", servers] => :crash(@parse_servers(servers))
    ["crash", "rack", name] => :crash_rack(@find_rack(name))
    ["isolate", servers, "for", length] =>
      :isolate(@parse_servers(servers), parse_duration(length, 0s))
    ["isolate", "rack", name, "for", length] =>
      :isolate_rack(@find_rack(name), parse_duration(length, 0s))
    ["lose", ..] => @parse_damage(:lost, words[1..], max_servers)
    ["corrupt", ..] => @parse_damage(:corrupt, words[1..], max_servers)
    else => none
  }
}

fn Script.parse_damage(self, damage: Damage, words: [Str], copies: Size) -> Action? {
  match words {
    ["head", "of", owner] => :damage(damage, :head, @parse_server(owner), copies)
    ["segment", number, "of", owner] => {
      segment = Size.of(number.to_int() else -1) else fail expected("a segment's number", number)
      :damage(damage, :segment(segment), @parse_server(owner), copies)
    }
    [count, "copy" | "copies", "of", "head" | "segment", ..] => {
      @parse_damage(damage, words[3..], parse_number(count, 1, max_servers))
    }
    else => none
  }
}

fn Script.find_table(self, name: Str) -> Table {
  @tables.first_where(each => each.name == name)
    else fail Mistake { message: "there's no table `{name}`" }
}

fn Script.find_rack(self, name: Str) -> RackId {
  @config.racks.find_where(each => each.name == name)
    else fail Mistake { message: "there's no rack {name}" }
}

fn Script.parse_server(self, word: Str) -> NodeId {
  NodeId(parse_number(word, 1, @config.hardware.size))
}

fn Script.parse_servers(self, word: Str) -> Interval {
  parse_interval(word, 1, @config.hardware.size)
}

fn expected(what: Str, word: Str) -> Mistake {
  Mistake { message: "expected {what}, not `{word}`" }
}

fn parse_number(word: Str, low: Int, high: Int) -> Int {
  if word.to_int() is some(number) and low <= number <= high { return number }
  fail expected("a number from {low} to {high}", word)
}

fn parse_interval(word: Str, low: Int, high: Int) -> Interval {
  (start, end) = word.cut_text("..")
  first = parse_number(start, low, high)
  Interval { first, last: parse_number(end else start, first, high) }
}

fn parse_keys(word: Str) -> Interval {
  keys = parse_interval(word, 0, Int.max_value())
  if keys.last - keys.first < max_rows_per_line { return keys }
  fail expected("at most {max_rows_per_line} keys", word)
}

fn bytes_of(word: Str) -> Size? {
  if not word.ends_with("B") { return none }
  bytes = try settings.SizeBase.decimal.parse_size(word)
  if bytes == 0 { none } else { Size.of(bytes) }
}

fn parse_size(word: Str) -> Size {
  bytes_of(word) else fail expected("a size such as 8MB", word)
}

// The size of a row or a segment, which a device handles in one go.
fn parse_transfer_size(word: Str) -> Size {
  bytes = parse_size(word)
  if bytes > max_transfer_bytes { fail expected("at most 1TB", word) }
  bytes
}

fn parse_rate(word: Str) -> Rate {
  if word.strip_suffix("/s") is some(size) and bytes_of(size) is some(bytes) { return bytes }
  fail expected("a speed such as 100MB/s", word)
}

fn parse_percent(word: Str) -> Percent {
  digits = word.strip_suffix("%") else fail expected("a percentage such as 5%", word)
  parse_number(digits, 0, 99)
}

fn parse_duration(word: Str, least: Duration) -> Duration {
  if time.parse_duration(word) is some(length) and least <= length <= max_duration { return length }
  fail expected("a time from {least} to 1h", word)
}
