# quoting

Declare an escaping scheme once, as a table, and get an encoder and a decoder that match.
