// Reads an SVG as a viewer would, so that tests can ask where on the page a thing ends up. It only
// knows as much of XML as the chart uses, and panics at anything else.
import scan

// `text` includes the children's text, and `to_page` includes the ancestors' transforms.
pub data Element {
  name: Text,
  attributes: Map<Text, Text>,
  text: Text,
  children: List<Element>,
  to_page: Transform,
}

pub data Transform { x: F64 = 0.0, y: F64 = 0.0, x_scale: F64 = 1.0, y_scale: F64 = 1.0 }

// A rectangle on the page, in pixels.
pub data Area { left: F64, right: F64, top: F64, bottom: F64 }

const name_bytes = ascii_set_where(c => c is 'a'..='z' | 'A'..='Z' | '-')
const escapes = [("&lt;", "<"), ("&gt;", ">"), ("&quot;", `"`), ("&#39;", "'"), ("&#13;", "\r")]

pub fn parse(source: Str) -> Element {
  var scanner = scan.new(source)
  root = read_element(edit scanner, Transform {})
  if scanner.rest != "\n" { panic("something follows the root element") }
  root
}

fn read_element(edit scanner: scan.Scanner, outer: Transform) -> Element {
  skip(edit scanner, "<")
  name: Text = scanner.eat_while(name_bytes)
  var attributes = Map<Text, Text>()
  while scanner.eat(" ") {
    key: Text = scanner.eat_while(name_bytes)
    skip(edit scanner, `="`)
    attributes[key] = unescape(scanner.eat_until('"'))
    skip(edit scanner, `"`)
  }

  to_page = outer.within(attributes.get("transform") else "")
  var element = Element { name, attributes, text: "", children: [], to_page }
  if scanner.eat("/>") { return element }
  skip(edit scanner, ">")
  loop {
    element.text.add(unescape(scanner.eat_until('<')))
    if scanner.eat("</{element.name}>") { return element }
    child = read_element(edit scanner, to_page)
    element.text.add(child.text)
    element.children.push(child)
  }
}

fn skip(edit scanner: scan.Scanner, expected: Str) {
  if not scanner.eat(expected) {
    panic("expected {expected} at {scanner.rest.first_bytes(40)}")
  }
}

fn unescape(source: Str) -> Text {
  var text: Text = source, entities = source.count("&amp;")
  for (entity, letter) in escapes {
    entities += source.count(entity)
    text = text.replace(entity, letter)
  }

  is_forbidden = source.contains("]]>") or source.char_list().any(letter => match letter {
    '\t' | '\n' | '\r' => false
    else => letter < ' ' or letter is '<' | '\u{fffe}' | '\u{ffff}'
  })

  if is_forbidden or entities != source.count("&") { panic("XML doesn't allow {source}") }
  text.replace("&amp;", "&")
}

fn Transform.within(self, steps: Str) -> Transform {
  var inner = copy self
  for step in steps.split(')') {
    (kind, some(values)) = step.trim().cut('(') else continue
    match (kind, numbers(values)[..]) {
      ("translate", [x, y]) => {
        inner.x += x * inner.x_scale
        inner.y += y * inner.y_scale
      }
      ("scale", [x, y]) => {
        inner.x_scale *= x
        inner.y_scale *= y
      }
      ("rotate", [_]) => {}  // Only the axis's title is turned, about the point where it's placed.
      else => panic("unknown transform {step}")
    }
  }

  inner
}

// The numbers in a path or a transform.
pub fn numbers(source: Str) -> List<F64> {
  source.split_in(ascii_set("MLHVCZ ")).filter(part => part != "").map(part => number(part))
}

fn number(text: Str) -> F64 { text.to_float() else panic("{text} isn't a number") }

// An attribute's value, which is empty if it's missing.
pub fn Element.get(self, name: Str) -> Text { @attributes.get(name) else "" }
pub fn Element.number(self, name: Str) -> F64 { number(@attributes.get(name) else "0") }

pub fn Element.page_x(self, x: F64) -> F64 { @to_page.x + x * @to_page.x_scale }
pub fn Element.page_y(self, y: F64) -> F64 { @to_page.y + y * @to_page.y_scale }
pub fn Element.x(self) -> F64 { @page_x(@number("x") + @number("cx")) }
pub fn Element.y(self) -> F64 { @page_y(@number("y") + @number("cy")) }

pub fn Element.area(self) -> Area {
  if @name == "circle" {
    radius = @number("r")
    return Area {
      left: @x() - radius,
      right: @x() + radius,
      top: @y() - radius,
      bottom: @y() + radius,
    }
  }

  Area {
    left: @x(),
    right: @page_x(@number("x") + @number("width")),
    top: @y(),
    bottom: @page_y(@number("y") + @number("height")),
  }
}

// This element and all that's inside it, in the order that they're drawn.
pub fn Element.all(self) -> List<Element> {
  var found: List<Element> = [self]
  for child in @children { found.append(child.all()) }
  found
}

test "transforms add up, from the outside in" {
  root = parse(
    `<g transform="translate(1 10) scale(1 2)"><g transform="translate(2 3)">`
      + `<rect x="4" y="5" width="6" height="7">a &amp;lt; b</rect></g></g>`
      + "\n"
  )
  expect root.all()[2].area() == Area { left: 7.0, right: 13.0, top: 26.0, bottom: 40.0 }
  expect root.text == "a &lt; b"
}
