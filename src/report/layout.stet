// How the report writes numbers, lists and tables.
import printf
import unicode

pub fn time_text(length: Duration) -> Text {
  tenths = (length.micros() + 50) / 100
  "{(tenths / 10).with_commas()}.{tenths % 10} ms"
}

const exabyte = 1_000_000_000_000_000_000

// All the copies in a rack can add up to more than an Int.
pub fn size_text(bytes: i128) -> Text {
  if Int.of(bytes) is some(small) { return printf.format_size(small, :decimal) }
  tenths = (bytes + exabyte / 20) / (exabyte / 10)
  "{tenths / 10}.{tenths % 10} EB"
}

// Names distinct numbers in order, as in "segments 1..3, 7".
pub fn numbered(noun: Str, numbers: [Int]) -> Text {
  var runs = List<(Int, Int)>()
  for number in numbers.sorted() {
    if edit runs.last() is some(run) and run.1 + 1 == number {
      run.1 = number
    } else {
      runs.push((number, number))
    }
  }

  names = runs.map(((first, last)) => if first == last { "{first}" } else { "{first}..{last}" })
  "{noun}{if numbers.size == 1 { "" } else { "s" }} {names.join(", ")}"
}

// An indented table. Its first `text_columns` columns are aligned left, and the others right.
pub fn grid(rows: [List<Text>], text_columns: Size) -> Text {
  alignments: List<unicode.Align> = List.filled_by(rows[0].size, column => {
    if column < text_columns { :left } else { :right }
  })

  unicode.format_table(rows, alignments).lines().map(line => "  {line.trim_end()}\n").join("")
}

test time_text {
  0s          => "0.0 ms"
  149us       => "0.1 ms"
  1_999_950us => "2,000.0 ms"
}

expect size_text(Int.max_value()) == "9.2 EB" and size_text(i128(exabyte) * 1295 / 100) == "13.0 EB"
expect numbered("segment", [7, 2, 1, 3]) == "segments 1..3, 7"
expect numbered("server", [4]) == "server 4"
