// Limits on a request's time and memory, for routes that need more than the usual.
import server/http

// For a route that may correct every offer in every edition: a change of itinerary, a printing or a
// listing. With 20 full series, that can pass the usual limits, and no series may cause an
// officer's change to be refused.
pub const whole_voyage = http.Options { cpu: 20s, memory: 1 << 30 }
