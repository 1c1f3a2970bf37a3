O_ïw–<ª§a¯	jÂÔK?á¤º—I>¨Ú¶±¶n—ÉYi|›