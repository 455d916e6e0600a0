# windows

Keyed tumbling, hopping and session windows over events that arrive out of order.
