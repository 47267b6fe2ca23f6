// Links that call or write to a prospect. A detail that has several lines gets one for each.
import ../../share/details { lines_of }

// What isn't a phone number, such as "ask at reception", is shown as plain text.
pub view PhoneLink(number: Str) {
  for i, line in lines_of(number) key i {
    if i > 0 { <br/> }
    if Href.tel(line) is some(link) { <a href={link}>{line}</a> } else { {line} }
  }
}

pub view EmailLink(address: Str) {
  for i, line in lines_of(address) key i {
    if i > 0 { <br/> }
    if line.has('@') { <a href="mailto:{line.trim()}">{line}</a> } else { {line} }
  }
}
