// Completes a track session from a coach's shorthand and a runner's reply.
