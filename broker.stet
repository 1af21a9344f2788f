// Coordinates the renewal of short-lived tokens for many waiting requests.
