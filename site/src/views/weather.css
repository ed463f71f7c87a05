.badge { justify-self: start; }
