{"id":"06647cdc9f13984b794fee45db6ff984","uploaded_by":"ann","uploaded_at":"2027-01-07T15:55:00.399Z","file":{"name":"run.csv","bytes":127,"sha256":"e8ebe863a8abe71db9ad6afae4208f31c62e1d53afec073f3edc2c4901f290d6"},"flagged":1,"cleared":0,"unpaired":0,"over":0,"within":1,"inconclusive":0,"mail":"sent","mailed_at":"2027-01-07T15:55:00.401Z","wipes":[{"id":"W1","surface":"W1","status":"flagged","net_counts":15,"decay_factor":2.00030742183371,"corrected_net_counts":30.00461132750565,"threshold":23.263813101037414,"nuclide":"Tc-99m","half_life_seconds":21625.199999999997,"collected_at":"2027-01-05T08:00:00.000Z","counted_at":"2027-01-05T14:00:00.000Z","counts":115,"seconds":60.000,"background_id":"B1","background":{"counts":100,"seconds":60.000},"efficiency":0.250000,"area_cm2":100.000000,"action_level":2000.000000,"dpm_per_100cm2":120.0184453100226,"bq_per_cm2":0.0200030742183371,"mda_dpm_per_100cm2":393.9615565019369,"finding":"within"}]}