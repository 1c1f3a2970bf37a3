x%•ЫЦ–шц·‹]ZЫEЕ
%.с’?І-±Z_sЭV_Э'j