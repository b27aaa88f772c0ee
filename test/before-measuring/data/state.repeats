gR–J„ß›Ó´%‘8.Më’³SG2ŒÂ	*JCÐ'ð