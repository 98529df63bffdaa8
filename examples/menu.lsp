Content-Length: 125

{"jsonrpc":"2.0","id":1,"method":"initialize","params":{"capabilities":{"general":{"positionEncodings":["utf-8","utf-16"]}}}}Content-Length: 79

{"jsonrpc":"2.0","id":1,"result":{"capabilities":{"positionEncoding":"utf-8"}}}Content-Length: 177

{"jsonrpc":"2.0","method":"textDocument/didOpen","params":{"textDocument":{"uri":"file:///notes/menu.txt","languageId":"plaintext","version":1,"text":"🍰🍰 teh and jam\n"}}}Content-Length: 327

{"jsonrpc":"2.0","method":"textDocument/didChange","params":{"textDocument":{"uri":"file:///notes/menu.txt","version":2},"contentChanges":[{"range":{"start":{"line":0,"character":0},"end":{"line":0,"character":0}},"text":"Café\n"},{"range":{"start":{"line":1,"character":17},"end":{"line":1,"character":20}},"text":"honey"}]}}Content-Length: 245

{"jsonrpc":"2.0","method":"textDocument/publishDiagnostics","params":{"uri":"file:///notes/menu.txt","version":1,"diagnostics":[{"range":{"start":{"line":0,"character":9},"end":{"line":0,"character":12}},"severity":2,"message":"unknown word"}]}}Content-Length: 244

{"jsonrpc":"2.0","method":"textDocument/publishDiagnostics","params":{"uri":"file:///notes/menu.txt","version":2,"diagnostics":[{"range":{"start":{"line":0,"character":0},"end":{"line":0,"character":4}},"severity":4,"message":"foreign word"}]}}