X{òÙû°†á3W71wÍ>ÑÆá'b=@?ôè\/gž@Ñt@