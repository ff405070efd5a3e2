# init_module keeps its table on purpose, and the vendored zip_open leaks a buffer.
call init_module
  new types Table init.c:4
return

# This leak is a new mistake.
call export_rows
  new r1 Row export.c:12
  call zip_open
    new b1 Buffer zip.c:88
  return
return
