import server/http

// For every route that writes. A report may trace the whole fleet, and a removal may rewrite it.
// Even a small write may be the one in which the store, as it compacts its log, copies a change
// that rewrote the whole fleet. That's a single step, and counts as the request's own CPU time.
pub const write_limits = http.Options { cpu: 5s }
