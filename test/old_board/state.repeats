ú­7î¥	ñ¿F5ç·4’Öª`l¡<‹=–<ƒ,ƒ	€