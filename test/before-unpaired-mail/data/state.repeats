2Йpe>ЋQ^ЏЮL_одЕ*•ќ±сеВТН„џОґЖ.B[