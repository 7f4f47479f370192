// Why the model refused a request. A client is sent the case's name.
pub type Refusal =
  | future               // The sample's time is too far ahead of the server's clock.
  | no_samples           // No collector has reported a load.
  | not_installed        // By the server's clock, the batteries haven't been installed yet.
  | too_many_collectors  // There's no room for another name.
  | unknown_collector    // No collector has that name.
  | unchanged            // There's nothing to save. A client is sent OK for this one.
