êÉƒ§P?…#«·
?ËNü/3N=Y°VêozßnëvZ„é(