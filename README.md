# Cards That Pull Parts

A factory game for new hires, as an HTTP service. Each player runs one workshop, and may produce only when a reorder card comes back from the next.
