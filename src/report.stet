// Turns an image and its list of functions into the text that's printed.
import ./function_list { Entry }
import ./processor { Image, address_text }

pub fn report(_image: Image, entries: [Entry]) -> Text {
  var text = ""
  for entry in function_list.in_order(entries) {
    text.add("{address_text(entry.address)} {entry.name}\n")
  }

  text
}
