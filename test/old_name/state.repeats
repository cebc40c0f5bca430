r^È‡°³|ß0.Ù`ÈM^èÆløp%?a	.FØ­b9èL