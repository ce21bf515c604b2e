// A text input that ignores any key that would leave something other than the start of a name.
//
// term_ui's input can't refuse a key, and putting its text back afterward would move its cursor to
// the end. So this module predicts what the input would do with each key, and keeps the bad ones
// from reaching it. name_field.tests compares those predictions with the real input.
import json
import extra/term_ui as ui
import extra/tui
import ./design

// Edits `name`, and returns true when Enter is pressed.
pub fn show(edit name: Text) -> Bool {
  var is_entered = false
  ui.with_state("cuts", "name", Cuts {}, read_cuts, write_cuts, (edit cuts) => {
    ui.intercept_keys(event => {
      cuts.is_cutting = is_cut(event)
      would_spoil(name, event, cuts)
    })

    size_before = name.size
    is_entered = ui.text_input("name", edit name)
    if cuts.is_cutting and name.size < size_before { cuts.last_size = size_before - name.size }
  })

  is_entered
}

// Where the cursor is makes no difference, so this tries what the key would add at the name's end.
fn would_spoil(name: Str, event: tui.Event, cuts: Cuts) -> Bool {
  match event {
    :key(:char(key), :plain) => not design.is_start_of_name("{name}{key}")
    :paste(text) => not design.is_start_of_name("{name}{on_one_line(text)}")
    :key(:char('y'), :ctrl) => name.size + cuts.last_size > design.longest_name
    else => false
  }
}

// A paste as the input takes it, with a space for each line break but those at its end.
fn on_one_line(paste: Str) -> Text {
  var lines = paste.replace("\r\n", "\n").replace("\r", "\n")
  while lines.ends_with("\n") { _ = lines.pop() }
  lines.replace("\n", " ")
}

// Ctrl-Y adds whatever was last cut, which the input keeps to itself. It came from a name, so only
// its size matters, and that's how much the name shrank by at a key that cuts.
type Cuts { is_cutting: Bool = false, last_size: Size = 0 }

// The keys whose deleted text the input keeps for Ctrl-Y.
table is_cut(event: tui.Event) -> Bool {
  :key(:char('k' | 'u' | 'w') | :backspace, :ctrl) => true
  :key(:char('d') | :backspace, :alt) => true
  else                                => false
}

// term_ui keeps a component's state as bytes between frames. Those are JSON, because Stet takes any
// type that `is Bytes` for part of the save format, and would record this one in saved/ and check
// each change to it. Cuts never reach the disk.
Cuts is json.Json

fn read_cuts(state: [u8]) -> Cuts? { json.try_decode<Cuts>(try state.utf8()) }

fn write_cuts(cuts: Cuts, edit state: List<u8>) { state.extend(json.encode(cuts)) }
