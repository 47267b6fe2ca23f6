// Links that call or write to a prospect.

// What isn't a phone number, such as "ask at reception", is shown as plain text.
pub view PhoneLink(number: Str) {
  if Href.tel(number) is some(link) { <a href={link}>{number}</a> } else { {number} }
}

pub view EmailLink(address: Str) {
  if address.has('@') { <a href="mailto:{address.trim()}">{address}</a> } else { {address} }
}
