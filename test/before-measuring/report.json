{"id":"06647bd1165a51f8aca4248029482660","uploaded_by":"ann","uploaded_at":"2027-01-07T14:40:11.922Z","file":{"name":"run.csv","bytes":280,"sha256":"80722d590c187dd130ac29805d6a2aebc3819fb99b8d03aef6914ec0b37f58a2"},"flagged":3,"cleared":1,"unpaired":1,"mail":"sent","mailed_at":"2027-01-07T14:40:11.924Z","wipes":[{"id":"W1","surface":"W1","status":"flagged","net_counts":15,"decay_factor":2.00030742183371,"corrected_net_counts":30.00461132750565,"threshold":23.263813101037414,"nuclide":"Tc-99m","half_life_seconds":21625.199999999997,"collected_at":"2027-01-05T08:00:00.000Z","counted_at":"2027-01-05T14:00:00.000Z","counts":115,"seconds":60.000,"background_id":"B1","background":{"counts":100,"seconds":60.000}},{"id":"W2","surface":"W2","status":"flagged","net_counts":250,"decay_factor":2.00030742183371,"corrected_net_counts":500.07685545842753,"threshold":23.263813101037414,"nuclide":"Tc-99m","half_life_seconds":21625.199999999997,"collected_at":"2027-01-05T08:00:00.000Z","counted_at":"2027-01-05T14:00:00.000Z","counts":350,"seconds":60.000,"background_id":"B1","background":{"counts":100,"seconds":60.000}},{"id":"W3","surface":"W3","status":"flagged","net_counts":249,"decay_factor":2.00030742183371,"corrected_net_counts":498.0765480365938,"threshold":23.263813101037414,"nuclide":"Tc-99m","half_life_seconds":21625.199999999997,"collected_at":"2027-01-05T08:00:00.000Z","counted_at":"2027-01-05T14:00:00.000Z","counts":349,"seconds":60.000,"background_id":"B1","background":{"counts":100,"seconds":60.000}},{"id":"W4","surface":"W4","status":"cleared","net_counts":-10,"decay_factor":2.00030742183371,"corrected_net_counts":-10,"threshold":23.263813101037414,"nuclide":"Tc-99m","half_life_seconds":21625.199999999997,"collected_at":"2027-01-05T08:00:00.000Z","counted_at":"2027-01-05T14:00:00.000Z","counts":90,"seconds":60.000,"background_id":"B1","background":{"counts":100,"seconds":60.000}},{"id":"W5","surface":"W5","status":"unpaired","reason":"no_background","nuclide":"Tc-99m","half_life_seconds":21625.199999999997,"collected_at":"2027-01-05T08:00:00.000Z","counted_at":"2027-01-05T14:00:00.000Z","counts":100,"seconds":60.000}]}