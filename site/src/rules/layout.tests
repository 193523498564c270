// The claims hold for any line, so they say nothing of the example's phrases.
fn side_for(alarm_text: Str) -> Side? { example.waits_for(alarm_text) }

test side_for {
  "Infeed STARVED"                        => :upstream
  "Waiting for cases"                     => :upstream
  "Waiting for pallet"                    => :feeder
  "No sheet in the rack"                  => :feeder
  "Outfeed full"                          => :downstream
  "Outfeed full, waiting for the wrapper" => :downstream
  "Carton jam"                            => none
  ""                                      => none
}
