test "any portrait's link reads back as the same portrait" (portrait: Portrait) {
  link = "{link_to(portrait, "")}"
  var fields = Map<Text, Text>()
  for pair in link[1..].split('&') {
    (field, value) = pair.cut('=')
    fields[field] = value else ""
  }

  expect linked_portrait(field => fields.get(field) else "") == portrait
}
