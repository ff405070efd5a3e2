# Prints the log of an extension that serves requests through a cache. It's the load that the
# program is tuned on: awk -v requests=1000000 -v keys=50000 -f test/requests.awk > requests.log

# A Lehmer generator, so that every awk prints the same log.
function below(n) { seed = seed * 48271 % 2147483647; return seed % n }

# As in malloc, the address that was freed last is used first.
function create(type, site,   object) {
  object = unused ? freed[unused--] : sprintf("0x55d0%08x", 268435456 + 48 * made++)
  print "new " object " " type " " site
  return object
}

function destroy(object, site) { print "free " object " " site; freed[++unused] = object }

# Calls some nested helpers, of which the innermost borrows the object.
function borrow(object, depth,   helper) {
  helper = below(12)
  print "call " helpers[helper + 1]
  if (depth > 1) {
    borrow(object, depth - 1)
  } else {
    print "retain " object " util.c:" 20 * helper + 4
    print "release " object " util.c:" 20 * helper + 9
  }
  print "return"
}

function load(key,   entry, value) {
  print "call load_row\ncall value_new"
  value = create("Value", "value.c:18")
  print "handover " value " to caller value.c:22\nreturn"
  entry = create("Entry", "entry.c:31")
  print "store " entry " value " value " entry.c:33"
  print "store " entry " schema " schema " entry.c:34\nretain " schema " entry.c:35"
  print "call cache_put\nretain " entry " cache.c:70"
  print "store " cache " k" key " " entry " cache.c:71"
  if (key in cached) evict(cached[key])
  print "return\nhandover " entry " to caller load.c:52\nreturn"
  values[entry] = value
  return cached[key] = entry
}

function evict(entry) {
  print "release " entry " cache.c:73"
  if (entry in leaked) return
  print "call entry_free\nrelease " values[entry] " entry.c:48"
  destroy(values[entry], "value.c:30")
  print "release " schema " entry.c:49"
  destroy(entry, "entry.c:50")
  print "return"
}

function serve(   request, key, entry) {
  print "call serve\ncall request_new"
  request = create("Request", "req.c:14")
  print "handover " request " to caller req.c:19\nreturn"
  key = below(keys)
  print "call cache_get"
  if (key in cached && below(100) < 53) {
    entry = cached[key]
    print "retain " entry " cache.c:44"
  } else {
    entry = load(key)
  }
  print "handover " entry " to caller cache.c:49\nreturn"
  print "store " request " entry " entry " serve.c:61"
  borrow(request, 1 + below(8) * (below(3) == 0))
  print "call render\nretain " entry " render.c:27"
  if (below(2)) borrow(values[entry], 1 + below(3))
  if (below(3000)) print "release " entry " render.c:40"; else leaked[entry]
  print "return\nrelease " request " serve.c:80\ncall request_free\nrelease " entry " req.c:26"
  destroy(request, "req.c:28")
  print "return\nreturn"
}

BEGIN {
  seed = 1
  split("check_auth parse_query hash_key decode_utf8 get_header to_json escape_html " \
    "format_date log_access read_field validate compare", helpers)
  print "call main"
  cache = create("Cache", "main.c:10")
  schema = create("Schema", "main.c:12")
  print "root cache " cache " main.c:11\nroot schema " schema " main.c:13"
  for (i = 1; i <= requests; i++) {
    serve()
    if (i % 100 == 0) print "checkpoint batch"
  }
  print "return"
}
