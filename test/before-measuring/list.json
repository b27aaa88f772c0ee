{"uploads":[{"id":"06647bd1165a51f8aca4248029482660","uploaded_by":"ann","uploaded_at":"2027-01-07T14:40:11.922Z","file":{"name":"run.csv","bytes":280,"sha256":"80722d590c187dd130ac29805d6a2aebc3819fb99b8d03aef6914ec0b37f58a2"},"flagged":3,"cleared":1,"unpaired":1,"mail":"sent","mailed_at":"2027-01-07T14:40:11.924Z"}],"next":null}