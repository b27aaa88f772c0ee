{"id":"06647e23266681ad9fdcbbad6f59a0c0","uploaded_by":"ann","uploaded_at":"2027-01-07T17:26:18.640Z","file":{"name":"run.csv","bytes":129,"sha256":"1dee92c1c802dd3933ca353becc32934cfd387ae9ea48f79c7740c9e46c7884a"},"flagged":0,"cleared":1,"unpaired":0,"over":0,"within":1,"inconclusive":0,"mail":"not_needed","wipes":[{"id":"W1","surface":"W1","status":"cleared","net_counts":-4000,"decay_factor":1.021858839838194,"corrected_net_counts":-4000,"threshold":220.69990937922924,"nuclide":"I-131","half_life_seconds":693360,"collected_at":"2027-01-05T08:00:00.000Z","counted_at":"2027-01-05T14:00:00.000Z","counts":5000,"seconds":60.000,"background_id":"B1","background":{"counts":9000,"seconds":60.000},"efficiency":0.250000,"area_cm2":100.000000,"action_level":2000.000000,"dpm_per_100cm2":-16000,"bq_per_cm2":-2.6666666666666665,"mda_dpm_per_100cm2":1815.2701766290759,"finding":"within"}]}