{"uploads":[{"id":"06647cdc9f13984b794fee45db6ff984","uploaded_by":"ann","uploaded_at":"2027-01-07T15:55:00.399Z","file":{"name":"run.csv","bytes":127,"sha256":"e8ebe863a8abe71db9ad6afae4208f31c62e1d53afec073f3edc2c4901f290d6"},"flagged":1,"cleared":0,"unpaired":0,"over":0,"within":1,"inconclusive":0,"mail":"sent","mailed_at":"2027-01-07T15:55:00.401Z"},{"id":"06647cdc8f83392478b25d11e7e27fce","uploaded_by":"ann","uploaded_at":"2027-01-07T15:54:59.379Z","file":{"name":"run.csv","bytes":127,"sha256":"e8ebe863a8abe71db9ad6afae4208f31c62e1d53afec073f3edc2c4901f290d6"},"flagged":1,"cleared":0,"unpaired":0,"mail":"sent","mailed_at":"2027-01-07T15:54:59.380Z"}],"next":null}