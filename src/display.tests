import json

test "a quote reads back as the text" (text: Text) { expect json.unquote(quote(text)) == text }
