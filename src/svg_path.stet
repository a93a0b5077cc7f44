// Reads one closed shape from SVG path data, which any drawing program can export.
import scan { Scanner }
import ./geometry { Point, cubic, point, quadratic }

const pieces_per_curve = 32
const separators = ascii_set(" ,\t\r\n")
const digits = ascii_set("0123456789")

// What was drawn last, with the control point that a smooth curve after it would mirror.
type Stroke = line | quadratic(Point) | cubic(Point)

type Pen { corners: List<Point> = [], at: Point = point(0, 0), last: Stroke = :line }

// Returns the shape's corners, with each curve cut into short, straight pieces.
pub fn parse(text: Str) -> List<Point> {
  var scanner = scan.new(text), pen = Pen {}
  if scanner.skip_to_token() is not some('M' | 'm') { fail scanner.error("expected M") }

  var command: u8 = 'M'
  while scanner.peek_byte() is some(next) {
    if next.is_letter() {
      command = next
      _ = scanner.next()
    }

    if command is 'Z' | 'z' { break }
    pen.draw(command, edit scanner)

    // A command repeats until there's another, except that the points after a move are lines.
    if command == 'M' { command = 'L' }
    if command == 'm' { command = 'l' }
    scanner.skip_while(separators)
  }

  if scanner.skip_to_token() is not none { fail scanner.error("expected only one shape") }
  pen.corners
}

fn Pen.draw(edit self, command: u8, edit scanner: Scanner) {
  from = @at
  origin = if command is 'a'..='z' { from } else { point(0, 0) }
  letter = command.lower_ascii()
  match letter {
    'm' if not @corners.is_empty() => fail scanner.error("expected only one shape")
    'm' | 'l' => @line_to(origin + read_point(edit scanner))
    'h' => @line_to(point(origin.x + read_number(edit scanner), from.y))
    'v' => @line_to(point(from.x, origin.y + read_number(edit scanner)))
    'q' | 't' => {
      mirrored = if @last is :quadratic(before) { from + (from - before) } else { from }
      control = if letter == 'q' { origin + read_point(edit scanner) } else { mirrored }
      to = origin + read_point(edit scanner)
      @curve_to(to, :quadratic(control), t => quadratic(from, control, to, t))
    }
    'c' | 's' => {
      mirrored = if @last is :cubic(before) { from + (from - before) } else { from }
      first = if letter == 'c' { origin + read_point(edit scanner) } else { mirrored }
      second = origin + read_point(edit scanner)
      to = origin + read_point(edit scanner)
      @curve_to(to, :cubic(second), t => cubic(from, first, second, to, t))
    }
    else => fail scanner.error("expected one of the commands M, L, H, V, C, S, Q, T and Z")
  }
}

fn Pen.line_to(edit self, to: Point) {
  @corners.push(to)
  @at = to
  @last = :line
}

fn Pen.curve_to(edit self, to: Point, stroke: Stroke, curve: fn(F64) -> Point) {
  for piece in 1..pieces_per_curve { @corners.push(curve(F64(piece) / F64(pieces_per_curve))) }
  @line_to(to)
  @last = stroke
}

fn read_point(edit scanner: Scanner) -> Point {
  x = read_number(edit scanner)
  point(x, read_number(edit scanner))
}

// Numbers needn't be separated where it's clear that one has ended, as in "1.5.5-2".
fn read_number(edit scanner: Scanner) -> F64 {
  scanner.skip_while(separators)
  start = scanner.offset()
  skip_integer(edit scanner)
  if scanner.eat(".") { scanner.skip_while(digits) }
  if scanner.eat("e") or scanner.eat("E") { skip_integer(edit scanner) }
  scanner.text_since(start).to_float() else fail scanner.error_at(start, "expected a number")
}

fn skip_integer(edit scanner: Scanner) {
  _ = scanner.eat("-") or scanner.eat("+")
  scanner.skip_while(digits)
}
